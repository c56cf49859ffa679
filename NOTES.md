# Notes

## Open questions
- **True or magnetic north?** The spec says "compass bearing", and the two differ by 12° in parts of Australia. A bearing is taken as true unless it ends in M, so a lookout with a hand compass has to remember the M.
- **What does a bearing's accuracy mean?** It's taken as plus or minus that many degrees, 19 times in 20.
- **When does a sighting leave the list?** The spec only says that an unmatched one stays. So none expires, and somebody has to clear it.

## Rules that must always hold
1. A bearing supports at most one reported fire.
2. No fire is placed behind a lookout who supports it.
3. Nearly parallel bearings never produce a confident position.
4. A sighting that matches nothing stays on the list.
5. A sighting that was acknowledged is kept until somebody clears it, even through a power failure.
6. A registered burn never hides a fire, and a doubtful fire is never passed off as a burn.
