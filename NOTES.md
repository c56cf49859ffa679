# Notes

## Rules that must always hold
1. `REPORT` and `TRAILS` show every listed sighting exactly once, and never under a fire that's behind its lookout. So a bearing supports at most one fire, a fire that's put under another is never also listed, and a sighting that matches nothing stays on the list.
2. Nearly parallel bearings never produce a confident position, even on a trail.
3. A registered burn never hides a fire. A fire is never `likely` a burn if it's doubtful, or if any of its sightings is outside that burn's hours or doesn't point at it.
4. Two plumes that a lookout told apart are never put together. No fire or trail has two different bearings that one post gave less than 2 minutes apart, counting repeats and `ALSO` sightings.
5. Later bearings that are plainly on one of those two plumes don't take the other off the report. This rule has limits, which README.md lists under "Two plumes, and a second look at one".
6. No heading or `ESCAPED` line rests on a doubtful fire, or on a distance within the errors. Nor is a trail `still` when its last fire is further from its latest confident one than their two long errors added.
7. A fire is only ever confirmed in `TRAILS`, by an earlier one on its own trail that was confident by itself, within 2 km and 90 minutes. It then counts as confident, and not as doubtful, for rules 3 and 6.
8. Acknowledged sightings and names survive a power failure, and saved data opens after an upgrade. A sighting is kept until somebody clears it, and a `CLEAR BEFORE` that's more than 5 minutes ahead of the server's clock removes nothing.
9. The roster never causes a sighting to be refused.

## Other rules
- A bearing is within its accuracy of the smoke 19 times in 20.
- A lookout sees smoke from 50 m to 80 km away, and stands within 80° of the equator.
- A bearing supports a fire only if it misses it by at most one and a half times its accuracy.
- Bearings cross only if they, or their repeats, were taken within 30 minutes of each other.
- A lookout gives a fire one bearing from each post. Moving more than 200 m makes a new post.
- A sighting replaces an earlier one as its repeat if it's from the same post, 2 to 30 minutes later, at least as accurate, and within their two accuracies of it. The very same bearing may come sooner. In a run of repeats, the time is measured to the next one, and the rest to the latest.
- It doesn't replace one of two plumes that the lookout told apart if it's closer to the other, unless the later sweep has a closer bearing on that one.
- A second look is a later bearing from the same post, within their two accuracies of an earlier one, and not told apart from it. It may be rougher, or any time later. It isn't one if either sweep has a bearing that's a better match for the other sighting, as with repeats.
- When second looks upset a fire that was told apart, it's held as it's found without them, and so are the fires that they left alone. If it's contested, so are the contested fires that it was told apart from. The other sightings are then grouped afresh.
- A fire is held only if a lookout who told it apart hasn't given it again, and at most one other has. If one has, it's held only if it wasn't contested, and it's no longer found from two of its lookouts or no longer confident.
- If a repeated bearing locates a fire that was behind the lookout for one of the earlier sightings, that sighting is listed as unmatched. It then bridges no gap of over 30 minutes, either to another bearing or to an older repeat, which is unmatched too.
- A fire is `parallel` if no two of its bearings cross at 15° or more, and at more than their two accuracies. It's `unchecked` if no three all cross like that, and `vague` if its error is over 2 km. So two bearings never make a fire that's confident by itself.
- Bearings so nearly parallel that the error would be over 80 km make no fire, and stay unmatched.
- A fire is `contested` if the search finds an explanation without it that has odds of better than about 1 to 20, or if its bearings could all be near misses of a stronger fire. An explanation counts even if it keeps two of the fire's bearings, so long as it has no fire inside this one's ellipse.
- Every fire is `crowded` if the search runs out of its budget, which took 500 to 900 different bearings in one district when it was tried.
- Of the lookouts who haven't already given the bearing, or of them all if they all have, the one to ask has the fewest rival places in line, then the fewest doubts left, then the fewest other listed fires in line, and then the smallest ellipse. There's no map of the terrain, so they may have a ridge in the way.
- For `again=`, a `FROM` line's time is in whole seconds, as it's printed, and the latest sighting's is exact. In its order, hyphens come before digits, and digits before letters, so `t10` is before `t2`.
- Of two duplicates that tie on doubts, error and time, the one that would be listed first is kept.
- A fire shows at most three rival places, and a lone bearing its three nearest burns.
- A trail confirms a fire only if `unchecked` is its one doubt, so it never confirms a `parallel` one. A `CONFIRMED` line has the time of the latest fire that confirms it, which needn't be the latest confident one.
- `TRAILS` works from exact times, positions and errors, and not from the rounded ones that it prints. So two pairs tie only if their distances are exactly equal. A trail's or a fire's lowest id is that of all its sightings, with repeats and `ALSO` sightings.
- In `TRAILS`, the other fires that count in choosing whom to ask, and for `given=`, are those of the last fire's round.
- `names=` and `ESCAPED` lines have the same alphabetical order as `again=`.
- An `OFF` for someone who isn't on duty is refused, and isn't remembered.
- A sighting more than 5 minutes ahead of the server's clock is refused.
- There's room for 2,000 sightings (250 from one lookout), 200 lookouts on duty and 2,000 burns of up to 20 km radius. A full list refuses more, and nothing is dropped or expires. A full roster refuses a new name's `ON`. Their sighting is listed, and doesn't put them on duty.
- Names are 1 to 32 letters, digits and hyphens. Case doesn't matter in names or commands.
- If `LOOKOUTS` can't be read as pairs at all, as when a name is empty, is over 255 bytes or has a space around it, the message gives the form and quotes nothing, since any part may be a token.
- The server closes a connection after an unknown command, a wrong token, a line over 4,096 bytes, a failed save or an hour of silence.
