# Reviews

## 2027-01-08, of 2a6a376
There are two bugs, and both break rule 11 in NOTES.md. All of this was seen in the built server.

Each case starts on an empty server, as an officer. Times are UTC on 2027-01-07. `ida` is at -37.00 145.00, `hope` at -37.00 145.20 and `camel` at -36.90 145.35. A set, such as 38.8/321.2/270, has their bearings in that order, with a dash for none. Accuracy is 1 unless it's given. A is 38.8/321.2/270, and B is 35.7/324.3/273.4. `stubble` is the first line of bug 1.

### Bug 1: a confident wildfire drops off `REPORT` when the burn beside it is sighted again

    BURN stubble -36.90 145.10 300 2027-01-07T00:00:00Z 2027-01-07T08:00:00Z
    SIGHT ida -37 145 38.8 2 2027-01-07T03:00:00Z
    SIGHT hope -37 145.2 321.2 2 2027-01-07T03:00:00Z
    SIGHT camel -36.9 145.35 270 2 2027-01-07T03:00:00Z
    SIGHT ida -37 145 35.5 2 2027-01-07T03:00:00Z
    SIGHT hope -37 145.2 318.7 2 2027-01-07T03:00:00Z
    SIGHT camel -36.9 145.35 269.8 2 2027-01-07T03:00:00Z
    REPORT
    SIGHT camel -36.9 145.35 270 2 2027-01-07T03:20:00Z
    SIGHT ida -37 145 38.8 2 2027-01-07T03:40:00Z
    SIGHT hope -37 145.2 321.2 2 2027-01-07T03:40:00Z
    SIGHT camel -36.9 145.35 270 2 2027-01-07T03:40:00Z
    REPORT

The first report is right. It has the burn, and a confident wildfire 930 m west, at -36.89927 145.08961.

**The right answer:** the second report lists both too. Each lookout gave the two plumes in one sweep, as README.md advises, and the later bearings only repeat the burn's. Rule 11 says that those don't take the other plume off the report.

**What it did:** it lists the burn twice, 26 m apart, as `likely` and as `possible`. Both are confident. The wildfire's sightings 4 and 5 are `ALSO` lines of the second, and there's no `DOUBT`, `OR` or `UNMATCHED` line. `TRAILS` still has the wildfire.

With accuracy 5 throughout, and 31/315.5/269.5 as the second set, it loses a wildfire 2.1 km from the burn. On drawn days with two confident fires and then exact bearings on just one, the other was lost 46 times in 52,000.

### Bug 2: a rougher second look at one fire replaces its neighbour with a false crossing

    SIGHT ida -37 145 38.8 1 2027-01-07T03:00:00Z
    SIGHT hope -37 145.2 321.2 1 2027-01-07T03:00:00Z
    SIGHT camel -36.9 145.35 270 1 2027-01-07T03:00:00Z
    SIGHT hope -37 145.2 324.4 1 2027-01-07T03:00:00Z
    SIGHT camel -36.9 145.35 274.5 1 2027-01-07T03:00:00Z
    REPORT
    SIGHT ida -37 145 38.8 2 2027-01-07T03:15:00Z
    REPORT

The first report is right. It has a confident fire, and a doubtful one 1.8 km north, at -36.88370 145.09639.

**The right answer:** both stay listed, by rule 11. `hope` and `camel` told them apart, and `ida` has only given her bearing on the first again. It misses the second by 4.5°, which is over twice its accuracy.

**What it did:** the second fire is replaced by a doubtful one 1.4 km from it, at -36.89427 145.10579, `FROM` 6 and 4. The real place is only the last `OR` line, and sighting 5 is `UNMATCHED`. The first fire becomes `contested` and `UNSETTLED`.

On drawn days like this one, where some lookouts missed one of the two fires, a listed fire was lost 643 times in 29,000.

### For the owner to decide
These follow the rules as they're written, but could hurt. README.md didn't give the first four. It now gives the first, which its words on what's proved seemed to rule out.

1. **Two fires in the same wind swap trails and names.** Send A and 35.3/324.7/273.8 at 03:00, `NAME main 1` and `NAME spot 4`, and then 36.4/323.6/272.5 and 33.3/326.7/276.3 at 03:15. The fires are 1.5 km apart, and both run north at 4 km/h. Every lookout told them apart both times. `TRAILS` calls the main fire `still names=spot`, and gives the spot fire `speed=9.9km/h names=main`. The nearest pair is joined first, as asked. Does rule 15 mean to allow this?
2. **With sightings every 10 minutes, plain `TRAILS` misses an escape.** Register `stubble`, and send A at 03:00, 36.4/323.6/272.5 at 03:10 and 34.3/325.7/275.1 at 03:20. There's no `ESCAPED`. The one fire has two trails, and the older says `BURN stubble likely`. A default round takes in both 03:00 and 03:10, and `TRAILS 5` is right. At half that speed there's one trail, but still no `ESCAPED`.
3. **Sighting the burn again takes back its `ESCAPED`.** Register `stubble`, and send A at 03:00 and B at 03:15, which gives `ESCAPED stubble`. After 38.8/321.2/- at 03:30, that line is gone. The trail is confirmed back at the burn, with `heading=180`, and the escaped fire is only a `WAS` line. Should an escape stay until it's cleared?
4. **So does clearing old sightings,** which README.md advises. `CLEAR BEFORE 2027-01-07T03:10:00Z`, in place of that last set, leaves the fire but no `ESCAPED`.
5. **A burn can take over a wildfire's trail.** Register `stubble`, and send 30.6/329.4/280.1 at 03:00 and A at 03:15. The wildfire, 4 km north, is only a `WAS` line under `BURN stubble possible`.
6. **A false crossing can be confirmed.** After A at 03:00, send 35.7/321.2/- at 03:15, where `ida` is on a new smoke and `hope` on the old. It's confident, 790 m from the fire, with `heading=321` and nobody to ask.
7. **A new fire can hide under an old one in `REPORT`.** After A at 03:00, 32.3/327.7/277.6 at 08:00 with accuracy 5 is a fire 3 km north, and is only `ALSO` lines. With `stubble` registered, 37.8/322.2/271 at 03:15 with accuracy 2 is 400 m north of its centre, and leaves it `likely`.
8. **Rounds can hide a fire from `TRAILS`.** A's bearings at 03:00, 03:11 and 03:22 are three `UNMATCHED` lines there, and a confident fire in `REPORT`.

The open question in NOTES.md stands: a `parallel` fire stays doubtful on a trail, as SPEC.md asks.

### Tried, with no fault found
- `TRAILS` against a model written from the tickets, with its own geometry, on 4,000 drawn days with 1,400 confirmed fires and 1,600 escapes. It differed twice, each time for a fire within 0.3 m of a burn's edge, where the model had only the printed position.
- 17,500 awkward lists, with ties, moving posts, mixed accuracies, the date line and 79° north. Every `REPORT` and `TRAILS` replied, and showed each sighting once.
- 13 full or nearly full lists, from 8 to 200 lookouts. The slowest reply took 6.4 seconds.
- Odd times, numbers and names, a line that's cut off or too long, a stranger, and a lookout sending an officer's commands.
- Four kills under 12 writers, who sent each sighting in pairs. No acknowledged sighting or name was lost, and none was doubled. A second server and a journal cut in half were refused, and a linked data folder opened.

### What's called proved
In a scratch copy, `stet prove` still passed with four slips together: rounds taken latest first, a fire timed by its earliest `FROM` line, motion that's always `unknown`, and no `ESCAPED` line printed. README.md now says that those parts are only tested. A command that altered a sighting was caught.

## 2027-01-08, of 66ed279
This second review looked at doubts, advice, ellipses, settings and old data. It found four more bugs, all seen in the built server. The code hasn't changed since the first review, so its two are still open. The cases use its lookouts, sets and `stubble`.

### Bug 3: a third lookout who agrees makes a fire `contested`, and takes away its `ESCAPED`

    BURN stubble -36.90 145.10 300 2027-01-07T00:00:00Z 2027-01-07T08:00:00Z
    SIGHT ida -37 145 38.8 1 2027-01-07T03:00:00Z
    SIGHT hope -37 145.2 321.2 1 2027-01-07T03:00:00Z
    SIGHT camel -36.9 145.35 270 1 2027-01-07T03:00:00Z
    SIGHT ida -37 145 35.7 1 2027-01-07T03:15:00Z
    SIGHT hope -37 145.2 324.3 1 2027-01-07T03:15:00Z
    TRAILS
    SIGHT camel -36.9 145.35 277.4 5 2027-01-07T03:15:00Z
    TRAILS

The first reply is right. The fire is confirmed, with `heading=0 speed=5.2km/h` and `ESCAPED stubble`.

**The right answer:** the second is confident too, with a heading and `ESCAPED stubble`. `camel` misses the fire by 4°, which is within their accuracy. The round has only three bearings, so any other fire in it keeps two of them. NOTES.md says that such an explanation doesn't make a fire `contested`, and the owner settled that in the ticket at c34a9b1.

**What it did:** the fire is doubtful, with `DOUBT contested`, `OR -36.87491 145.11184` and `UNSETTLED`. The motion is `unknown`, and there's no `ESCAPED` line.

`REPORT` does it too, with just 38.8/321.2/- and `camel` at 274 with accuracy 5. On drawn days with one smoke, three honest bearings and `ida` and `hope` good to 1°, the fire was `contested` 22 times in 1,999 with `camel` good to 1°, 206 in 1,994 at 5°, and 533 in 1,985 at 10°.

The doubt is sometimes useful. With 38.8/331.8/- and `camel` at 270 with accuracy 10, it's the only warning on a false crossing. So the owner may prefer to change the rule.

### Bug 4: `ASK` goes round in circles when the lookout has another fire in line

    ON alex -36.92 145.38 1
    SIGHT ida -37 145 38.8 1 2027-01-07T03:00:00Z
    SIGHT hope -37 145.2 321.2 1 2027-01-07T03:00:00Z
    SIGHT camel -36.9 145.35 270 1 2027-01-07T03:00:00Z
    SIGHT ida -37 145 330.7 1 2027-01-07T03:00:00Z
    SIGHT hope -37 145.2 294.7 1 2027-01-07T03:00:00Z
    REPORT
    SIGHT camel -36.9 145.35 270 1 2027-01-07T03:05:00Z
    REPORT
    SIGHT camel -36.9 145.35 270 1 2027-01-07T03:10:00Z
    REPORT

There's a confident fire, and a doubtful one 15 km west of it. Both are due west of `camel`.

**The right answer:** ask `alex`, at the latest once `camel` has answered. SPEC.md wants the lookout who could best settle the doubt, and `camel` has already given that very bearing. One answer from `alex`, 273 at 03:15, makes both fires confident.

**What it did:** all three reports say `ASK camel bearing=270 distance=37.4km`. Each answer becomes a repeat under the other fire, and nothing hints that asking again is no use. That follows the order in NOTES.md, but the owner has already called an `ASK` that goes round in circles a fault (c34a9b1).

On 6,673 drawn days with five lookouts and up to three fires, each `ASK` was answered exactly. On 263, one lookout gave the same answer three times running and was asked again.

### Bug 5: a token with a space in it is accepted at the start, but can never log in
Start with `LOOKOUTS='ida:correct horse battery staple'`, and send `LOGIN LOOKOUT correct horse battery staple`.

**The right answer:** `OK`, or else a refusal to start, as for a lookout whose name could never send. README.md puts no limit on a token.

**What it did:** it starts with no warning about the token, and the login gets `ERR usage LOGIN OFFICER token, or LOGIN LOOKOUT token`. Quotes don't help. `OFFICERS` is the same, so a server can run with nobody able to read it.

### Bug 6: with a crew near the fire, the ellipse holds it only 18 times in 20
Put a fire at -36.90 145.10, and a crew in a random direction from it. The crew and the three towers each send one bearing, with a normal error whose standard deviation is half their accuracy. Each row is from 5,000 draws.

| Accuracy | Crew's distance | Confident | Inside the ellipse | Outside one of twice the size |
|-|-|-|-|-|
| 5° | 1 km | 4,342 | 88% | 111 |
| 2° | 500 m | 4,760 | 90% | 77 |
| 2° | 3 km | 4,800 | 96% | 0 |

**The right answer:** 95% in each row. README.md promises 19 in 20, except for bearings that are nearly parallel or only good to 15°. This is the least of the four, since half of the misses were by about 20 m or less, though the worst was by 760 m.

### For the owner to decide
These follow the rules as they're written, but could hurt. They go on from the first review's eight.

9. **A fire that has run 4 km reads `still`.** Register `stubble`, and send A at 03:00, A at 03:15 and 30.6/329.4/- at 03:30. The trail is `age=0min still`, above a doubtful fire 4 km north, with no `ESCAPED`. Should the motion be `unknown` when the last fire is that far from the confident ones?
10. **A small burn may never be `ESCAPED`.** Register one at -36.901 145.10, of radius 50, and send A at 03:00 and B at 03:15. The first fire is `possible`, 115 m from its centre with an error of 279 m. The second is 1.4 km away, with no line on the burn at all. Nor does a district with just two towers ever get an `ESCAPED` or a heading.
11. **A `CLEAR BEFORE` in the future empties the list.** With 2028 typed for 2027, it replies `OK 3 cleared`, and there's no undo. Local time with a `Z` would be in the future too. `SIGHT` refuses such a time. Should this?
12. **A rough first report of a new fire can vanish into an old one.** Send 26.25/333.75/- at 03:00 with accuracy 20, which is a doubtful fire 7 km north of A. After A at 03:10, it's only `repeats=` under A's fire, with no doubt shown.
13. **Bearings that come every minute multiply a fire.** A at 03:00 and 38.9/321.3/270.1 at 03:01 are two confident fires 40 m apart, and two trails, since they count as told apart. Eight lookouts who each sent a bearing on one smoke every 10 seconds gave 20 confident fires. That would matter with cameras.
14. **Clearing a mistyped sighting leaves its lookout in the wrong place.** After `ON` for `camel`, send 38.8/321.2/-, which asks them. Send a sighting from `camel` at the present time with latitude 36.9, and clear it. The fire is now `UNSETTLED`, until `camel` sends again.

### Tried, with no fault found
- Data saved by the builds at 57f21df and d30cffb opened whole, and ids went on from where they were. Those builds refused the newer data, and left it unharmed.
- Writes that failed at a limit on file size got `ERR down`, lost nothing that was acknowledged, and worked again once the limit was lifted. Ids weren't reused after 30,000 sightings, a clear and a restart.
- Removing the data folder under the server got `ERR down`. After it was renamed, or swapped for a copy, one more sighting was acknowledged first, and a restart on the copy didn't have it. So stop the server before moving its folder.
- 59,000 `TRAILS` while four officers sent, named and cleared sightings, with no id doubled and no stray name. Twelve abandoned slow reports held up nobody, and a blank line didn't shorten the idle time.
- 11,000 drawn days with two to four fires and exact bearings gave no false confident fire, and nor did 9,000 with up to three fires and missed rounds. Three of the first changed which fires were confident when the same sightings came in another order.
- 22 long lists, with trucks on the move, bearings every few seconds, and rings of lookouts facing inward. The slowest reply took 34 seconds.
- Odd declinations, and tokens that are empty, non-ASCII or have colons.
