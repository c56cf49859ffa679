# Crossed Bearings on Smoke
On a bad day, a rural brigade hears of smoke from many lookouts at once. This server collects their compass bearings, works out which are of the same plume, and rejects the false crossings. The duty officer reads where each fire is, how sure that is, whether it's a registered burn, whom to ask about a doubtful one, and which way it's moving.

Read [Limits, and what to do](#limits-and-what-to-do) before your first shift. Programmers should start with AGENTS.md, and NOTES.md has the finer rules.

## Starting the server

    stet build
    OFFICERS=jo:change-this-officer-token LOOKOUTS=ida:change-this-lookout-token \
      tmp/main --listen 127.0.0.1:7000 --declination 11.5

`OFFICERS` and `LOOKOUTS` are `name:token` pairs, separated by commas. `LOOKOUTS` is optional, since an officer can type in what comes over the radio. `--declination` is how far magnetic north is east of true north, and is only needed for magnetic bearings. Everything is saved in `data`, or the folder that `--data` names.

## Locating fires
Connect with a line client, as in `nc 127.0.0.1 7000`, and type what follows each `>`. A sighting gives the lookout's name and position, the bearing, its accuracy and the time. Here, on a new server, two lookouts see two fires, which makes four crossings. One bearing from a third shows which two are real.

    > LOGIN OFFICER change-this-officer-token
    OK
    > ON alex -36.80 144.90 1
    OK
    > BURN stubble -36.90 145.10 500 2027-01-07T09:00:00+11:00 2027-01-07T17:00:00+11:00
    OK
    > SIGHT ida -37.00 145.00 38.8 1 2027-01-07T14:00:00+11:00
    OK 1
    > SIGHT ida -37.00 145.00 28.2 1 2027-01-07T14:00:00+11:00
    OK 2
    > SIGHT hope -37.00 145.20 321.2 1 2027-01-07T14:02:00+11:00
    OK 3
    > SIGHT hope -37.00 145.20 331.8 1 2027-01-07T14:02:00+11:00
    OK 4
    > SIGHT hope -37.00 145.20 120M 2 2027-01-07T14:03:00+11:00
    OK 5
    > SIGHT camel -36.90 145.35 270 1 2027-01-07T14:05:00+11:00
    OK 6
    > REPORT
    OK 11
    FIRE confident -36.89996 145.10000 error=279x276m axis=179
      FROM 6 camel -36.90000 145.35000 270 1 2027-01-07T03:05:00Z
      FROM 3 hope -37.00000 145.20000 321.2 1 2027-01-07T03:02:00Z
      FROM 1 ida -37.00000 145.00000 38.8 1 2027-01-07T03:00:00Z
      BURN stubble likely
    FIRE doubtful -36.85008 145.10000 error=605x324m axis=0
      FROM 4 hope -37.00000 145.20000 331.8 1 2027-01-07T03:02:00Z
      FROM 2 ida -37.00000 145.00000 28.2 1 2027-01-07T03:00:00Z
      DOUBT unchecked: no third bearing from another angle confirms the crossing
      ASK alex bearing=107 distance=18.7km
    UNMATCHED 5 hope -37.00000 145.20000 131.5 2 2027-01-07T03:03:00Z

The first fire is probably the stubble burn. The second needs a third bearing, so radio `alex` to look toward 107°. Sighting 5 matches nothing yet, and stays on the list until you clear it.

| Line | Meaning |
|-|-|
| `FIRE` | The fire is `confident` or `doubtful`. If its bearings are all of one plume, it's inside this ellipse 19 times in 20. `error` has the half-axes, of which the first is the *long error*, and `axis` is that one's bearing. |
| `FROM` | This sighting locates the fire. `repeats=` has the ids of the lookout's earlier sightings of the same plume. |
| `ALSO` | This sighting located the same fire again, as in an hourly round. It doesn't change the position. |
| `DOUBT` | This says why the fire isn't confident: `parallel`, `unchecked`, `vague`, `contested` or `crowded`. |
| `OR` | A contested fire's bearings may be pointing here instead. `burn=` names a burn that covers the place. |
| `BURN` | The burn is `likely` if the fire is confident and inside it, and all its sightings point at it. It's `possible` if the ellipse or a lone bearing reaches it, and `out-of-hours` if the fire was seen before or after its time. |
| `ASK` | This lookout could best settle the doubt, by looking this way. Those after `again=` need to take fresh bearings too, since theirs are over 30 minutes older than the latest sighting. `given=` has the lines on which this lookout has already given the bearing. |
| `UNSETTLED` | There's nobody to ask. |
| `UNMATCHED` | This sighting matches nothing. |

## Following a fire
`REPORT` may list a moving fire at each place where it was seen. `TRAILS` splits the sightings into rounds, locates each round's fires, and joins them up. This example also needs a new server, so restart it with `--data` and a new folder. Three lookouts sight a burn, and 15 minutes later the smoke is 1.3 km north of it.

    > LOGIN OFFICER change-this-officer-token
    OK
    > BURN stubble -36.90 145.10 300 2027-01-07T09:00:00+11:00 2027-01-07T17:00:00+11:00
    OK
    > SIGHT ida -37.00 145.00 38.8 1 2027-01-07T14:00:00+11:00
    OK 1
    > SIGHT hope -37.00 145.20 321.2 1 2027-01-07T14:00:00+11:00
    OK 2
    > SIGHT camel -36.90 145.35 270 1 2027-01-07T14:00:00+11:00
    OK 3
    > SIGHT ida -37.00 145.00 35.7 1 2027-01-07T14:15:00+11:00
    OK 4
    > SIGHT hope -37.00 145.20 324.3 1 2027-01-07T14:15:00+11:00
    OK 5
    > SIGHT camel -36.90 145.35 273.4 1 2027-01-07T14:15:00+11:00
    OK 6
    > NAME ridge 1
    OK
    > TRAILS
    OK 7
    TRAIL 2027-01-07T03:15:00Z age=0min heading=0 speed=5.3km/h names=ridge
    FIRE confident -36.88802 145.10001 error=306x284m axis=171
      FROM 4 ida -37.00000 145.00000 35.7 1 2027-01-07T03:15:00Z
      FROM 5 hope -37.00000 145.20000 324.3 1 2027-01-07T03:15:00Z
      FROM 6 camel -36.90000 145.35000 273.4 1 2027-01-07T03:15:00Z
      ESCAPED stubble
      WAS 2027-01-07T03:00:00Z confident -36.89996 145.10000 ids=1,2,3

| Line | Meaning |
|-|-|
| `TRAIL` | This has the last fire's time, its age against the latest sighting on the list, its motion and any names. The motion is a heading and a speed, or `still` if any move is within the errors, or else `unknown`. |
| `FIRE` | This is the trail's last fire, with its lines as in a report. A burn is only `likely` if every sighting on the trail is within its hours and points at it. |
| `CONFIRMED` | The fire only lacked a third bearing, and the trail had a confident one nearby at this time. So it counts as confident, and there's nobody to ask. |
| `ESCAPED` | A confident fire on the trail was inside this burn during its hours, and the latest confident one is outside it by more than its long error. |
| `WAS` | This is an earlier fire, with the ids of all its sightings. The latest comes first. |

## Commands
| Request | What it does |
|-|-|
| `LOGIN OFFICER token`, `LOGIN LOOKOUT token` | This comes first. A lookout may only send `SIGHT`, `ON` and `OFF`, in their own name. |
| `SIGHT lookout latitude longitude bearing accuracy time` | It lists a sighting, puts its lookout on duty there, and replies with its id. |
| `REPORT` | It lists the fires, least doubtful first, and then the sightings that match nothing. |
| `TRAILS [minutes]` | It follows each fire. A round is 1 to 30 whole minutes, and 10 by default. |
| `ON lookout latitude longitude accuracy`, `OFF lookout` | These say who is on duty, and so can be asked. |
| `BURN name latitude longitude radius starts ends`, `CANCEL name` | These register or replace a burn, and remove one. The radius is in metres. |
| `NAME name id`, `UNNAME name` | These pin a name to a sighting, and remove one. `NAME` replaces that sighting's name, and moves a name that's in use. |
| `CLEAR id ...`, `CLEAR BEFORE time` | These take sightings off the list. Nothing else does. |
| `SIGHTINGS`, `LOOKOUTS`, `BURNS` | These list what's saved. |

Positions are decimal degrees, with south negative. A bearing is in degrees from true north, or from magnetic north if it ends in `M`. Its accuracy, from 0.1° to 30°, is how close it is 19 times in 20. Bearings only cross if they were taken within 30 minutes of each other. Names are 1 to 32 letters, digits and hyphens. A `SIGHT` or `CLEAR BEFORE` that's timed over 5 minutes ahead of the server's clock is refused.

A reply is `OK`, or `ERR` and a reason, and a listing is `OK n` and then n lines. Replies use true bearings and UTC. If a `SIGHT` gets no reply, send it again, since it won't be listed twice.

## Limits, and what to do
### Locating a fire
| Limit | What to do |
|-|-|
| Three bearings can meet by chance, so a confident fire can be false. With only three lookouts and six fires, about 1 in 20 was. | Put more lookouts on duty. |
| The ellipse holds the fire only about 18 times in 20 with a crew within 1 km of it. It's 16 to 18 with bearings that are nearly parallel, or only good to 15° or worse. | Search beyond the ellipse. |
| A crew beside a fire may stay `UNMATCHED`, and even be asked to look another way. That was 1 time in 8 at 200 m, and hardly ever at 500 m. | Believe the crew. |
| Different bearings on one smoke, less than 2 minutes apart, multiply the fire, since they're taken for two plumes. | Have each lookout wait 2 minutes, or clear the bearing that they're correcting. |
| A new fire on the spot of an uncleared one shows as the same fire. With bearings good to 5°, that can be 2 km away. | Clear a fire's sightings once it's out, and check late `ALSO` lines. |
| A fire that has moved may show twice. So may 1 in 10 that haven't, and false doubtful fires build up with the rounds. | Read `TRAILS`, and clear old sightings, but see "Burns and escapes" first. |
| A rough third bearing can make a fire `contested` even though it agrees, and so hold back a heading or `ESCAPED`. | Get a more careful bearing. |
| An `ASK` with `given=` won't help, since the same bearing only goes under the other fire. Nor does the server know if a ridge is in the way. | Put someone on duty who has another view, or have that lookout move. |

### Burns and escapes
| Limit | What to do |
|-|-|
| A wildfire passes as `likely` if every bearing on it also points at the burn. From 15 km, that takes in 130 m either side of the circle at an accuracy of 1°, 260 m at 2° and 650 m at 5°, or more if they err toward it. One that's only sighted in line with the burn, or from inside it, may be any way off. | Get a careful bearing from the side. Look into `UNMATCHED` lines, since one may be the only sign. |
| A real burn is often only `possible`, above all if it's small or its trail is long. A 300 m burn with four rounds of 2° bearings was `likely` 1 time in 3. | Check with whoever lit it. |
| Sightings that come every 10 minutes share a default round, so an escape can be missed. | Use `TRAILS 5`. |
| Sighting the burn again takes back `ESCAPED`, and so does clearing its early sightings. | Log an escape when you see it, and read the `WAS` lines. Keep those sightings until the fire is out. |
| A small burn may never be `ESCAPED`, since the fire's position can miss its circle. | Treat a heading away from it as an escape. |
| Two towers alone never give `ESCAPED`, or a heading. | Get a third bearing in the same round. |

### Two close plumes
A lookout *tells two plumes apart* by giving both bearings less than 2 minutes apart. **Ask for both in every round,** or one can be taken for a repeat of the other.

A later bearing on just one of them is a *second look*. The server tries to keep the other fire as it was, but can still lose it in the cases below. So if a fire drops off the report, don't take it to be out.

| When the other fire can be lost | What to do |
|-|-|
| The plumes are within a lookout's accuracy of each other, and that lookout gave only one. Or rough first bearings put a look closer to the wrong plume. | Get careful bearings on both. |
| A lookout gives a first bearing on either plume. That's new evidence, and can make a fire seem false, above all a `contested` one. | Have that lookout give both. |
| Two lookouts have given that fire again, or all who told it apart have. It's then located afresh, since it may have moved. | Look for it in `TRAILS`. |
| That fire is doubtful, and one of its own bearings counts as a second look, as when the lookout earlier gave a burn in nearly that direction. | Settle its doubt early, by following its `ASK`. |
| The look comes from 10 minutes before to 2 minutes after any lookout takes up or drops a plume. That's common on a day with many fires. | Have everyone give both again. |
| The report is `crowded`. | Clear old sightings. |

### Trails
| Limit | What to do |
|-|-|
| A new fire within 5 km of a trail can continue it. That gives a false heading, and perhaps a false `ESCAPED`, and leaves the old fire as a `WAS` line. | Ask whether the old place is still burning. |
| Two fires that run close together can swap trails, even if both were given in every round. Their motion and names are then wrong. | Check their `WAS` lines, and move the names. |
| A new fire or a false crossing within 2 km of a known fire can be confirmed by it, and give a false heading, `ESCAPED` or `likely`. A `WAS` line doesn't say whether it was confirmed. | Get a third bearing on a `CONFIRMED` fire. |
| Rounds can split bearings that `REPORT` would cross, such as the answer to an `ASK`. The fire is then doubtful, or only `UNMATCHED` lines. | Try longer rounds, and read `REPORT` as well. |

### The server and its lists
| Limit | What to do |
|-|-|
| A token with a space in it can never log in, though the server starts. | Choose tokens without spaces. |
| Connections aren't encrypted. | Keep them on a private network. |
| Clearing a mistyped sighting doesn't move its lookout back. | Send `ON` with the right position, which does. |
| Clearing a sighting removes its name. | Move the name to a later sighting first. |
| There's room for 2,000 sightings (250 from one lookout), 200 lookouts on duty and 2,000 burns. A full list refuses more, and nothing expires. | Use `CLEAR`, `OFF` or `CANCEL`. |
| A long list is slow. A report takes a second or two on 600 bearings, and about 5 with 200 lookouts on 10 fires. The worst that was tried took about 90. Beyond 500 to 900 different bearings in one district, every fire is `crowded`. | Clear old sightings. Lookouts are still heard while you wait. |

## What's proved
The proofs are about calls that finish, and take the store's library on trust. Wherever a rule needs a distance or a direction, measuring it is only tested. **None of them says that each real fire is found,** or that two close ones are both listed.

**Reports**
- Each sighting that the report is given is on exactly one line, by its id or in `repeats=`, and every line is sent.
- A fire is `confident` just when it has no doubts, and none in a report is confirmed. A confident one has an error of at most 2 km, and three bearings of which each two are 15° or more from parallel, and more than their two accuracies. That's by compass readings, which can differ by about 1° from the angle on the ground.
- A burn is `likely` only under a confident fire inside it, whose sightings are all within its hours and point at it.
- Registering a burn hides no fire, and changes no `FIRE`, `FROM`, `ALSO`, `DOUBT` or `UNMATCHED` line.
- A repeat is from the post of the latest sighting, no more accurate, and within their two accuracies of it. It was taken 2 to 30 minutes before the next, or sooner if the bearing is the same.

**Trails.** These take each fire's time, and the order of a trail's fires, on trust.
- Each sighting that `TRAILS` is given is on exactly one line, and no trail has two that were told apart.
- Each fire on a trail is at most 5 km from the one before, and at most 90 minutes later.
- A fire is confirmed only by an earlier one on its trail that was confident by itself, within 2 km and 90 minutes. It always is if there's such a fire and its only doubt is `unchecked`, and it gets the time of the last such fire. Its position, error and sightings don't change. A confirmed fire was never `parallel`, `vague`, `contested` or `crowded`.
- A heading goes between two confident fires that are at least 5 minutes apart, and further apart than their two long errors added. `still` needs two such fires that aren't that far apart, and a last fire that isn't that far from the last confident one.
- `ESCAPED` and `likely` are only shown when they're true as the table on `TRAILS` describes them.

**Who may do what**
- Only an officer's login can read a list. Only that can change one, apart from a lookout's `SIGHT`, `ON` or `OFF` in their own name.
- A login succeeds only if the library finds its token among that role's, and a lookout gets that token's name.
- What a lookout sends changes no burn, no listed sighting and nobody else on the roster.

**The saved lists.** Saving can still fail, whatever these say of refusals.
- A `SIGHT` that succeeds is on the list, under the id in the reply. One that's well formed and allowed is refused only for a time over 5 minutes ahead, or by the limits on sightings.
- No command alters a sighting, and none removes one except a `CLEAR` that covers it. A well formed and allowed `CLEAR BEFORE` is refused just when it's over 5 minutes ahead, and then changes nothing.
- An `OFF` is remembered, and while it is, no sighting from that time or earlier puts its lookout back on duty.
- Any listed sighting can be named, and no other. The name stays until it's replaced, moved or removed, or the sighting is cleared, which always removes it.

## What's checked on every report
The search that groups the bearings isn't proved. Each fire and duplicate that it finds is checked against these rules, and the proof is that none skips the check. A duplicate that fails stays listed. If a fire ever failed, the request would get no reply.
- No sighting under a fire has it behind the lookout, and no two were told apart.
- A fire has at most one `FROM` bearing from each post. Each two of those, or their repeats, were taken within 30 minutes of each other.

## What's only tested
Everything else is only tested. That includes:
- **Locating fires:** the geometry, the ellipses, the grouping, that a fair repeat is folded, duplicates, keeping a fire after a second look, `contested` and `crowded`, the other burn notes, and all of `ASK`.
- **Trails:** the rounds, which fire continues which trail, the speed, which two fires give the heading, and that a moving fire gets a heading or an escape gets its line.
- **The server:** reading requests and tokens, the rest of each line's wording, moving and removing names, remembering the last 200 `OFF`s, passing the lists to and from the store, and that an acknowledged sighting or name survives a power failure.

Reports on drawn input are held to the rules by code that has its own geometry. `TRAILS` is compared word for word with a slow model, which shares its geometry and the way that one round is located. The whole server is compared with a plain model, on drawn logins, commands and power cuts.

| Simulated day | Result |
|-|-|
| Six lookouts sight eight fires to 1°. | It finds 19 fires in 20, and at most 1 confident fire in 100 is false. |
| Six lookouts sight six fires in four rounds. | It lists 19 fires in 20 by themselves, and at most 1 confident fire in 50 is false. |
| Lookouts give exact bearings on two plumes, and then repeat one. | The other fire stays where it was. |
| Six lookouts follow five fires that run at 3 km/h for two hours. | There are about 5 trails. At least 9 fires in 10 get a heading, and 49 headings in 50 are within 30°. |
| From 10 to 200 lookouts all see one smoke. | It's a single confident fire at least 19 times in 20. |

On the full lists that were tried, second looks added up to a second to a report, and `TRAILS` took 1 to 9 seconds. Its longest reply was 29 MB, and took about 210 MB of memory.
