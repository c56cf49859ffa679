# Notes

## Rules that must always hold
1. `REPORT` and `TRAILS` show every listed sighting exactly once, and never under a fire that's behind its lookout. So a bearing supports at most one fire, a fire that's put under another is never also listed, and a sighting that matches nothing stays on the list.
2. Nearly parallel bearings never produce a confident position, even on a trail.
3. A registered burn never hides a fire. A fire is never `likely` a burn if it's doubtful, or if any of its sightings is outside that burn's hours or doesn't point at it.
4. Two plumes that a lookout told apart are never put together. No fire or trail has two different bearings that one post gave less than 2 minutes apart, counting repeats and `ALSO` sightings.
5. Later bearings that are plainly on one of those two plumes don't take the other off the report. This rule has limits, which README.md lists under "Two close plumes".
6. No heading or `ESCAPED` line rests on a doubtful fire, or on a distance within the errors. Nor is a trail `still` when its last fire is further from its latest confident one than their two long errors added.
7. A fire is only ever confirmed in `TRAILS`, by an earlier one on its own trail that was confident by itself, within 2 km and 90 minutes. It then counts as confident, and not as doubtful, for rules 3 and 6.
8. Acknowledged sightings and names survive a power failure, and saved data opens after an upgrade. A sighting is kept until somebody clears it, and a `CLEAR BEFORE` that's more than 5 minutes ahead of the server's clock removes nothing.
9. The roster never causes a sighting to be refused.

## Other rules
### Bearings and fires
- A lookout sees smoke from 50 m to 80 km away, and stands within 80° of the equator. Moving more than 200 m makes a new post.
- A bearing supports a fire only if it misses it by at most one and a half times its accuracy.
- A later sighting replaces an earlier one whenever README.md's rule on repeats allows it. But it doesn't replace one of two plumes that the lookout told apart if it's closer to the other, unless the later sweep has a closer bearing on that one.
- If a repeated bearing locates a fire that was behind the lookout for one of the earlier sightings, that sighting is listed as unmatched. It then bridges no gap of over 30 minutes, either to another bearing or to an older repeat, which is unmatched too.
- Bearings so nearly parallel that the error would be over 80 km make no fire, and stay unmatched.
- A fire is `parallel` if no two of its bearings cross at 15° or more, and at more than their two accuracies. It's `unchecked` if no three all cross like that, and `vague` if its error is over 2 km.
- A fire is `contested` if the search finds an explanation without it that has odds of better than about 1 to 20, or if its bearings could all be near misses of a stronger fire. An explanation counts even if it keeps two of the fire's bearings, so long as it has no fire inside this one's ellipse. It shows at most three rival places.

### Duplicates
- Fires are considered by fewest doubts, then smallest long error as printed, then latest sighting, and then the one that would be listed first.
- A fire goes under the first kept one that each of its `FROM` bearings misses by at most twice its accuracy, and has within sight, however far apart the times are. Rules 1 and 4 come first, and if either of two told-apart plumes could go under a fire, the nearer does.
- It doesn't go under a fire that's closer to a plume that it was told apart from, even if that plume stays listed or is only an `UNMATCHED` bearing. So it may show twice if a false crossing lies between its two positions.
- `ALSO` lines come latest first, and then by lowest id. They count for a burn's hours, but don't change the fire's error, its doubts, whom to ask, the order of the fires or the unmatched sightings.

### Second looks
- A second look is a later bearing from the same post, within their two accuracies of an earlier one, and not told apart from it. It may be rougher, or any time later. It isn't one if either sweep has a bearing that's a better match for the other sighting, as with repeats.
- The fires are also located without the second looks. If those would drop a told-apart fire, move it or add to its doubts, it's held as it's found without them, and so are the fires that they left alone. If it's contested, so are the contested fires that it was told apart from. The other sightings are then grouped afresh, so a look that's left over goes under its own fire or is `UNMATCHED`.
- A fire that one lookout has given again is held only if it wasn't contested, and it's no longer found from two of its lookouts or no longer confident.
- A look counts for the plume that it passes closer to. But a lookout who gave a fire one of its bearings, and is within their accuracy of it again, means that fire, unless they gave both plumes and are closer to their other bearing.

### Burns and whom to ask
- A sighting points at a burn if it misses the circle by at most half its own accuracy, or was taken inside it. A burn's radius is at most 20 km.
- A fire has at most three `BURN` lines, chosen and listed as `likely`, `possible` and `out-of-hours`, and then by nearest. A lone bearing has its three nearest.
- A lookout has already given a fire's bearing if they have a `FROM` or `ALSO` line under another listed fire, from their present post, that misses the circle of this one's long error by at most its own accuracy, or was taken inside it. `given=` comes last on the line.
- They're asked only if everyone who could be asked has given it. After that, the one to ask has the fewest rival places in line, then the fewest doubts left, then the fewest other listed fires in line, and then the smallest ellipse.
- For `again=`, a `FROM` line's time is in whole seconds, as it's printed, and the latest sighting's is exact.
- In `again=`, `names=` and `ESCAPED` lines, hyphens come before digits, and digits before letters, so `t10` is before `t2`.

### Trails
- The earliest sighting that's left starts a round, which takes everything timed up to `minutes` later. Its fires are located as `REPORT` would with only those sightings, and they're the other fires that count for `ASK` and `given=`. A fire's time is its latest `FROM` time.
- A fire may continue a trail whose last fire is within 5 km and 90 minutes, unless rule 4 forbids it. The nearest pair is joined first, a trail takes at most one fire a round, and other fires start new trails.
- Ties go to the trail, and then the fire, with the lowest id of all its sightings. `TRAILS` works from exact times, positions and errors, so pairs tie only if their distances are exactly equal.
- Motion uses only the confident fires from at most 90 minutes before the trail's last fire. The latest is compared with those that are at least 5 minutes older, and it's `unknown` if there are none. The heading and speed go from the most recent that's further from it than their two long errors added. If none is, it's `still`, or `unknown` where rule 6 forbids that.
- Trails go by their last fire, with the latest round first and then in that round's order. All rounds' `UNMATCHED` lines follow, and end with `names=` if they're named. An age is in whole minutes, rounded down, and `CONFIRMED` comes where the `DOUBT` lines would.

### The roster and the server
- A sighting that's timed at or before its lookout's latest `OFF`, by the server's clock, leaves them off duty. That's remembered for the last 200 lookouts to go off. An `OFF` for someone who isn't on duty is refused, and isn't remembered.
- A full roster refuses a new name's `ON`. Their sighting is listed, and doesn't put them on duty.
- Case doesn't matter in names or commands.
- If a name in `LOOKOUTS` isn't valid, the server says so and exits with code 2. If it can't be read as pairs at all, as when a name is empty, is over 255 bytes or has a space around it, the message gives the form and quotes nothing, since any part may be a token.
- The server closes a connection after an unknown command, a wrong token, a line over 4,096 bytes, a failed save or an hour of silence.
