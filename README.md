# Crossed Bearings on Smoke
A TCP server that collects fire lookouts' bearings on smoke. It works out which bearings are of the same plume, rejects the false crossings, and compares the fires with registered burns. The duty officer reads where each fire is, how sure that is, and whom to ask about a doubtful one, and can follow each fire as it moves.

## Running it

    stet build
    OFFICERS=jo:change-this-officer-token LOOKOUTS=ida:change-this-lookout-token \
      tmp/main --listen 127.0.0.1:7000 --declination 11.5

`OFFICERS` and `LOOKOUTS` are `name:token` pairs, separated by commas. `LOOKOUTS` is optional, since an officer can type in what comes over the radio. If a name in it isn't 1 to 32 letters, digits and hyphens, the server says so and exits with code 2. `--declination` is how far magnetic north is east of true north, and is only needed for magnetic bearings. Everything is saved in `data`, or the folder that `--data` names. Connections aren't encrypted, so keep them on a private network.

## An example
Connect with any line client, such as `nc` or `telnet`, and type the lines marked `>`. Two lookouts see two fires, which makes four crossings. One bearing from a third shows which two are real.

    > LOGIN OFFICER change-this-officer-token
    OK
    > ON alex -36.80 144.90 1
    OK
    > BURN stubble -36.90 145.10 500 2027-01-07T09:00:00+11:00 2027-01-07T17:00:00+11:00
    OK
    > SIGHT ida -37.00 145.00 38.8 1 2027-01-07T14:00:00+11:00
    OK 1
    > SIGHT ida -37.00 145.00 28.2 1 2027-01-07T14:00:00+11:00
    OK 2
    > SIGHT hope -37.00 145.20 321.2 1 2027-01-07T14:02:00+11:00
    OK 3
    > SIGHT hope -37.00 145.20 331.8 1 2027-01-07T14:02:00+11:00
    OK 4
    > SIGHT hope -37.00 145.20 120M 2 2027-01-07T14:03:00+11:00
    OK 5
    > SIGHT camel -36.90 145.35 270 1 2027-01-07T14:05:00+11:00
    OK 6
    > REPORT
    OK 11
    FIRE confident -36.89996 145.10000 error=279x276m axis=179
      FROM 6 camel -36.90000 145.35000 270 1 2027-01-07T03:05:00Z
      FROM 3 hope -37.00000 145.20000 321.2 1 2027-01-07T03:02:00Z
      FROM 1 ida -37.00000 145.00000 38.8 1 2027-01-07T03:00:00Z
      BURN stubble likely
    FIRE doubtful -36.85008 145.10000 error=605x324m axis=0
      FROM 4 hope -37.00000 145.20000 331.8 1 2027-01-07T03:02:00Z
      FROM 2 ida -37.00000 145.00000 28.2 1 2027-01-07T03:00:00Z
      DOUBT unchecked: no third bearing from another angle confirms the crossing
      ASK alex bearing=107 distance=18.7km
    UNMATCHED 5 hope -37.00000 145.20000 131.5 2 2027-01-07T03:03:00Z

## Commands
| Request | What it does |
|-|-|
| `LOGIN OFFICER token`, `LOGIN LOOKOUT token` | Comes first. A lookout may only send `SIGHT`, `ON` and `OFF`, in their own name. |
| `SIGHT lookout latitude longitude bearing accuracy time` | Lists a sighting, puts its lookout on duty if there's room, and replies with its id. |
| `ON lookout latitude longitude accuracy`, `OFF lookout` | Says who is on duty, and so can be asked. A sighting that's timed at or before its lookout's latest `OFF`, by the server's clock, leaves them off duty. That's remembered for the last 200 lookouts to go off. |
| `BURN name latitude longitude radius starts ends`, `CANCEL name` | Registers or replaces a burn, or removes one. The radius is in metres. |
| `CLEAR id ...`, `CLEAR BEFORE time` | Takes sightings off the list. Nothing else does. A time that's more than 5 minutes ahead of the server's clock is refused, as it is for a `SIGHT`. |
| `REPORT` | Lists the fires, least doubtful first, and then the sightings that match nothing. |
| `TRAILS [minutes]` | Follows each fire from round to round, with its latest position, heading and names. A round is 1 to 30 whole minutes, and 10 by default. |
| `NAME name id`, `UNNAME name` | Pins a name to a listed sighting, or removes one. `NAME` replaces that sighting's name, and moves a name that's in use. Clearing a sighting removes its name, so move the name to a later one first. |
| `SIGHTINGS`, `LOOKOUTS`, `BURNS` | Lists what's saved. |

Positions are decimal degrees, with south negative. A bearing is in degrees from true north, or from magnetic north if it ends in `M`. Its accuracy is plus or minus that many degrees, from 0.1 to 30. Replies use true bearings and UTC.

A reply is `OK …` or `ERR` and a reason, and a listing is `OK n` and then n lines. If a `SIGHT` gets no reply, send it again: it won't be listed twice.

## Reading a report
| Line | Meaning |
|-|-|
| `FIRE` | If its bearings are all of one plume, that's inside this ellipse 19 times in 20. `error` has the half-axes, and `axis` the bearing of the long one. With bearings that are nearly parallel, or only good to 15° or worse, it's 16 to 18 times in 20. |
| `FROM`, `UNMATCHED` | A sighting. `repeats=` has the ids of the lookout's earlier sightings of the same plume. |
| `ALSO` | A sighting from a duplicate of this fire, in the same form. These come latest first, and then by lowest id. |
| `DOUBT` | Why a fire isn't confident: `parallel`, `unchecked`, `vague`, `contested` or `crowded`, with a few words on it. |
| `OR` | Another place that a contested fire's bearings may be pointing at, with `burn=` if a burn covers it. |
| `BURN` | `likely` for a confident fire inside a burn that all its sightings point at, `possible` if the ellipse or a lone bearing reaches one, and `out-of-hours` if the fire was seen before or after the burn's time. A fire has at most three, chosen and listed in that order, and then by nearest. |
| `ASK`, `UNSETTLED` | The lookout who could best settle the doubt, and where to look, or that there's nobody. `again=` names the lookouts who need to take fresh bearings too, since their `FROM` lines are over 30 minutes older than the latest sighting on the list. `given=` comes last, and has the ids of the lines on which this lookout has already given the bearing. |

A fire can be `contested` by a rival that keeps two of its bearings, when that rival is somewhere else. That catches false crossings. But a rough third bearing can cause it even though it agrees, and so hold back a heading or `ESCAPED` in `TRAILS`.

A lookout has already given a fire's bearing if they have a `FROM` or `ALSO` line under another listed fire, from their present post, that points at this one. That means that it misses the circle of this fire's long error by at most its own accuracy, or was taken inside it. They're asked only if everyone who could be asked has given it. The same bearing again won't help, since it only goes under the other fire. So on `given=`, put someone on duty who has another view, or have that lookout move.

A crew right beside a fire may stay `UNMATCHED`, and may even be asked to look another way. That happens if the fire's best position is behind them or under 50 m ahead, which was 1 time in 8 at 200 m, and hardly ever at 500 m.

## One fire, sighted again
Hourly rounds, a missed round or a rougher second look all locate the same fire again. One rule decides which fires are listed:
- Fires are considered by fewest doubts, then smallest long error as printed, then latest sighting.
- A fire isn't listed if each of its `FROM` bearings points at a fire that's already kept: it misses that position by at most twice its accuracy, and has it within sight. It goes under the first such fire, however far apart the times are, and its sightings become `ALSO` lines.
- It doesn't go under a fire if one post gave the two of them different bearings less than 2 minutes apart, counting repeats and `ALSO` sightings. That lookout saw two plumes. If either of two such plumes could go under a kept fire, the nearer one does.
- Nor does it go under a fire that's closer to a plume that it was told apart from, even if that plume stays listed or is only an `UNMATCHED` bearing. So a fire may show twice if a false crossing lies between its two positions.
- Nor does it go under a fire that was behind the lookout for one of its repeats.

`ALSO` sightings don't change the kept fire's position, error, doubts or whom to ask. They do count as times when it was seen, for a burn's hours. The rule doesn't change the unmatched sightings, or the order of the listed fires.

It has two limits. A new fire on the spot of an uncleared one shows as the same fire, and a fire that has moved may still show twice, so use `TRAILS` for that. With rough bearings, that spot is wide: at 5°, it takes in a new fire 2 km away.

So a lookout who sees two plumes close together should give both bearings, with times less than 2 minutes apart. Otherwise one can be taken for a repeat of the other.

## Two plumes, and a second look at one
A second look is a lookout's later bearing that's within the two accuracies of one they gave before. It's no evidence against another plume. So the fires are also located without the second looks, and a fire that was told apart from another plume is held as it was if they'd drop it, move it or add to its doubts. A second look that's left over goes under its own fire, or is `UNMATCHED`.

Where a look could be on either plume, it counts for the one that it passes closer to. The exception is a lookout who gave a fire one of its bearings, and is within their accuracy of it again. They're taken to mean that fire, unless they gave both plumes and are closer to their other bearing.

So one of two plumes can still be lost:
- **The plumes are within a lookout's accuracy of each other, and that lookout gave only one.** Their bearing on the other then replaces it. With rough first bearings, a look can also pass closer to the wrong plume.
- **A lookout's first bearing on a plume is new evidence.** It can show that a fire was a false crossing, or seem to, above all if that fire is `contested`.
- **A fire that two lookouts have given again isn't held,** since it may have moved. Nor is one that's been given again by all who told it apart.
- **A doubtful fire isn't held if one of its own bearings is a second look,** as when that lookout has earlier given a burn in nearly the same direction. Nor is any fire when the report is `crowded`.
- **Second looks aren't left out of a round in which a lookout takes up a plume or drops one.** That's from 10 minutes before such a sweep to 2 minutes after it, so the rule does less on a day with many fires.

## A wildfire beside a burn
A wildfire's sightings can become the repeats or `ALSO` lines of a burn's fire. So `likely` needs every sighting under the fire to point at the burn, which means that it misses the circle by at most half its own accuracy, or was taken inside it. Otherwise the burn is only `possible`. That raises false alarms, above all for a small burn, since 1 bearing in 3 is out by more than half its accuracy. When three lookouts gave a real 300 m burn four rounds of 2° bearings, from 14 to 22 km away, it was `likely` only 1 time in 3.

Bearings can't always settle this. A wildfire can still pass as `likely` if every bearing on it also points at the burn. From 15 km away, that takes in 130 m to either side of the circle with bearings good to 1°, 260 m at 2° and 650 m at 5°, and more if they err toward the burn. And a bearing gives no distance, so a wildfire that's only sighted in line with the burn, or from inside it, may be any way off. If just one lookout has it clear of the burn, the only sign of it may be their `UNMATCHED` line, so look into those even when the fire is `likely`.

## Following a fire
`REPORT` may list a moving fire at each place where it was seen. `TRAILS` joins those places up. Here three lookouts sighted a fire at 03:00, and again at 03:15:

    > NAME ridge 1
    OK
    > TRAILS
    OK 6
    TRAIL 2027-01-07T03:15:00Z age=0min heading=0 speed=5.3km/h names=ridge
    FIRE confident -36.88802 145.10001 error=306x284m axis=171
      FROM 4 ida -37.00000 145.00000 35.7 1 2027-01-07T03:15:00Z
      FROM 5 hope -37.00000 145.20000 324.3 1 2027-01-07T03:15:00Z
      FROM 6 camel -36.90000 145.35000 273.4 1 2027-01-07T03:15:00Z
      WAS 2027-01-07T03:00:00Z confident -36.89996 145.10000 ids=1,2,3

The earliest sighting starts a round, which takes everything timed up to `minutes` later. The earliest left starts the next. Each round's fires are located as `REPORT` would with only those sightings, and a fire's time is its latest `FROM` time.

A fire may continue a trail whose last fire is within 5 km and 90 minutes, unless a post told it apart from any fire on that trail. The nearest pair is joined first, and a trail takes at most one fire a round. Ties go to the trail, and then the fire, with the lowest sighting id. Other fires start new trails.

When a tower misses a round, the trail can stand in for it. A fire whose only doubt is `unchecked` is confirmed if an earlier fire on its trail is within 2 km of it, at most 90 minutes earlier, and was confident by itself and not by being confirmed. It then counts as confident throughout `TRAILS`, with the same position and error. A fire that's `parallel`, `vague`, `contested` or `crowded` is never confirmed, and `REPORT` confirms nothing.

Trails go by their last fire, with the latest round first and then in that round's order. All rounds' `UNMATCHED` lines follow.

| Line | Meaning |
|-|-|
| `TRAIL` | The last fire's time, how many whole minutes that is before the latest sighting on the list, and the motion. It ends with `names=` if any of its sightings is named, and so does an `UNMATCHED` line. |
| `FIRE` and its lines | The last fire, as in a report unless it's confirmed. A burn that would be `likely` is only `possible` unless every sighting on the trail is within its hours and points at it, so false alarms grow with the trail. |
| `CONFIRMED` | The last fire is confirmed, and this is the time of the latest fire that confirms it. It comes where the `DOUBT` lines would, and there's no `ASK` or `UNSETTLED`. |
| `ESCAPED` | A confident fire on the trail was inside this burn's circle, with its time in the burn's hours, and the latest confident fire is outside the circle by more than its long error. |
| `WAS` | An earlier fire, latest first, with the ids of all its sightings. |

Motion uses only the confident fires from at most 90 minutes before the trail's last fire. The latest of those is compared with the ones that are at least 5 minutes older, and it's `unknown` if there are none. `heading` and `speed` go from the most recent that's further from it than their two long errors added. If none is that far, it's `still`, though the fire may have moved by less than that. But it's `unknown`, and not `still`, if the trail's last fire is doubtful and further from the latest confident one than their two long errors added.

It has four limits:
- **Bearings can't tell a fire that ran from a new one nearby.** A new fire within 5 km of a trail can continue it. That gives a false heading, and perhaps a false `ESCAPED`, and leaves the old fire as just a `WAS` line though it may still be burning.
- **Two fires that run close together can swap trails,** as when one reaches the place that the other has just left. Their motion and names are then wrong, even if the lookouts gave both bearings in every round.
- **A new fire or a false crossing within 2 km of a known fire can be confirmed by it.** It then shows as confident, with nobody to ask, and can give a false heading, `ESCAPED` or `likely`. A `WAS` line doesn't say whether its fire was confirmed.
- **Rounds can split bearings that `REPORT` would cross.** A fire that's confident there may be doubtful here, or only `UNMATCHED` lines. The answer to an `ASK` may fall in the next round too. Try longer rounds, and read `REPORT` as well.

## What's proved
The proofs are about calls that finish, and take the store's library on trust. Wherever a rule needs a distance or a direction, measuring it is only tested.

None of them says that each real fire is found, or that two close ones are both listed. That's only tested, and "Two plumes, and a second look at one" says when one can drop off the report.

Two sightings are "told apart" if one post gave them different bearings less than 2 minutes apart. The rules on that are about those two sightings, and not about later ones of the same plumes.

**The printed report**
- Each sighting that the report is given is on exactly one `FROM`, `ALSO` or `UNMATCHED` line, by its id or in `repeats=`. So a fire that's put under another is never also listed. Every line is in the reply, in order.
- A line says `FIRE confident` just when the fire has no doubts, and no fire in a report is confirmed. A confident one has an error of at most 2 km, and three bearings of which each two are 15° or more from parallel, and more than their two accuracies. That's by their compass readings, which in Australia can differ by about 1° from the angle on the ground.
- A `BURN` line says `likely` only under a fire that's confident and inside the burn that it names, with every sighting within the burn's hours and pointing at it, including repeats and `ALSO` sightings. Working out whether one sighting points at a burn is only tested.
- Registering a burn hides no fire. The `FIRE`, `FROM`, `ALSO`, `DOUBT` and `UNMATCHED` lines are the same whatever is registered, and no `BURN` or `CANCEL` touches a sighting.
- A repeat is from the post of the latest sighting, no more accurate, and within their two accuracies of it. It was taken 2 to 30 minutes before the next, or sooner if the bearing is the same.

**The trails**

These rules take each fire's time on trust, and that a trail's fires are in time order. Both are only tested.
- Each sighting that `TRAILS` is given is on exactly one `FROM`, `ALSO`, `WAS` or `UNMATCHED` line.
- No trail has two sightings that were told apart, counting repeats and `ALSO` sightings. That doesn't stop two fires from swapping trails.
- Each fire on a trail is at most 5 km from the one before, and at most 90 minutes later.
- A fire is confirmed only by an earlier one on its own trail that was confident by itself, within 2 km and 90 minutes. It always is if there's such a fire and its only doubt is `unchecked`. It's given the time of the last such fire, and its position, error and sightings don't change.
- A confirmed fire wasn't `contested` or `crowded`. It has an error of at most 2 km, and two bearings that are 15° or more from parallel, and more than their two accuracies. It counts as confident in the next three rules.
- A heading goes between two of its trail's confident fires, which are at least 5 minutes apart, and further apart than their two long errors added. `still` needs two such fires that aren't that far apart. Nor is a trail `still` if its last fire is further from its last confident one than their two long errors added. That a moving fire gets a heading at all, which two fires are compared, and the speed are only tested.
- An `ESCAPED` line names a burn that had one of that trail's confident fires inside its circle and hours, and the trail's last confident fire is outside the circle by more than its long error. That each such burn gets its line is only tested.
- A `BURN` line says `likely` only if the trail's last fire is confident and inside that burn, and every sighting on the trail is within its hours and points at it.

Writing out the motion, the `CONFIRMED` time and a `WAS` line's verdict and ids is only tested. So is that a confirmed fire has no `ASK` or `UNSETTLED` line.

**Who may do what**
- No list is read unless the connection's latest login was an officer's. None is changed unless it was an officer's, or it was a lookout's and the command is a `SIGHT`, `ON` or `OFF` in their own name.
- A login succeeds only if the library finds its token among that role's, and a lookout gets the name that goes with it.
- What a lookout sends changes no burn, no listed sighting and nobody else on the roster.

**The saved lists**
- A `SIGHT` that succeeds has put its sighting on the list, under the id in the reply.
- The roster never refuses a sighting. A `SIGHT` that's well formed and allowed is refused only for a time over 5 minutes ahead, or when there are 2,000 sightings, or 250 from that lookout. Saving it can still fail.
- An `OFF` that succeeds is remembered, and while it is, no sighting from that time or earlier puts its lookout back on duty. That the last 200 stay remembered is only tested.
- No command alters a sighting, and none removes one except a `CLEAR` that covers it.
- A `CLEAR BEFORE` that's well formed and allowed is refused just when its time is over 5 minutes ahead, and then it changes nothing. Saving it can still fail.
- A `NAME` that's well formed and allowed is refused just when its sighting isn't listed. Otherwise it names that sighting, though saving can still fail. The name stays until it's replaced, moved or removed, or the sighting is cleared, which always removes it. That a moved name leaves its old sighting, and that `UNNAME` removes one, are only tested.

## What's checked on every report
The search that groups the bearings isn't proved. Each fire that it finds, and each duplicate, is checked against these rules, and the proof is that none skips the check. A duplicate that fails stays listed. If the search ever gave a fire that failed, the `REPORT` or `TRAILS` would get no reply.
- No sighting is under a fire that was behind its lookout, whether it's a `FROM`, an `ALSO` or a repeat.
- A fire has at most one `FROM` bearing from each post.
- Each two of its `FROM` bearings, or their repeats, were taken within 30 minutes of each other.
- It never has two sightings that were told apart, counting repeats and `ALSO` sightings.

## What's only tested
Everything else, including the geometry, the ellipses, which bearings are grouped, that a fair repeat is folded, which fires are held after a second look, which are duplicates, `contested` and `crowded`, the other burn notes and their order, whom to ask, who has to look again and who has already given a bearing, where rounds end, which fire continues which trail, the order of trails and of their fires, `names=`, the rest of each line's wording, reading requests and tokens, that the store is handed each command and the report is handed the saved lists, and that an acknowledged sighting or name survives a power failure.

Reports on drawn input are read back from their text, and held to the rules by code that has its own geometry. `TRAILS` is compared word for word with a slow model, which shares its geometry and the way that one round is located. The whole server is compared with a plain model, on drawn logins, commands and power cuts. That also shows that a fair request is accepted, and that a denial gives nothing away.

The grouping is a search, and can be wrong, since three bearings do sometimes meet by chance. On simulated days with six lookouts, eight fires and bearings good to 1°, it finds 19 fires in 20, and at most 1 confident fire in 100 is false. With only three lookouts and six fires, about 1 in 20 was false.

With six lookouts, six fires and four rounds that are 10, 25 or 60 minutes apart, 19 fires in 20 are listed by themselves, and at most 1 confident fire in 50 is false. Up to 1 fire in 10 shows twice, though it hasn't moved, because imperfect bearings don't always meet the rule on duplicates. False doubtful fires build up with the rounds, so clear old sightings.

On drawn days with two plumes and exact bearings, lookouts who give one plume again leave the other's fire where it was, however roughly and however often they do.

With six lookouts and five fires that run at 3 km/h for two hours, sighted every 15 minutes, `REPORT` lists about 25 fires and `TRAILS` about 5. At least 9 fires in 10 get a heading, and 49 headings in 50 are within 30°.

When 10 to 200 lookouts all see one smoke, it's a single confident fire at least 19 times in 20.

A report on 600 bearings takes a second or two, and one on 200 lookouts' bearings on 10 fires takes about 5. The worst full list that was tried, with 250 bearings good to 30° from each of eight lookouts, took about 90. Second looks can take two more searches, unless the report is `crowded`. That added up to a second on the full lists that were tried.

`TRAILS` does a report's work on each round, and took 1 to 9 seconds on the full lists that it was tried on. Its longest reply, with 333 trails that had each escaped 2,000 burns, was 29 MB and took about 210 MB of memory.
