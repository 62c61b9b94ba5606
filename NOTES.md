# Notes

## Rules that must always hold
1. An entrance never moves.
2. The same measurements and checks give the same map, in whatever order they were uploaded, and however often.
3. If my tunnel may be within the warning distance of another crew's, allowing for measuring error, we both get the same warning, whoever measured it.
4. A small error is spread around its loop. A bad one is set aside, and that never takes a tunnel off the map.
5. A measurement that isn't connected to an entrance is shown as unlocated, and is never given a made-up position.
6. A handheld that has caught up shows the same as one that has just fetched the whole map, even if it fetched just its warnings in between.
7. An upload that was confirmed is never lost, none is saved in part, and no other crew can change it.
8. If only other crews' readings outvote mine on a leg that my markers hang from, whoever's markers it joins, their margins still cover where my reading put them.
9. However many copies of a reading there are, they count as one.
10. A corrected reading puts every marker where the right bearing would have, whether I checked the compass before or after uploading it. A tolerance never changes a position or what's set aside.
11. If readings are wrong only by steady compass errors within their tolerances, every located marker is within its margin.
12. A confirmed check is never lost, and no other crew can change it.
13. Once it has applied the reply to `WARNINGS`, my handheld shows exactly the `WARNING` and `NEARBY` lines that my crew has on that map.
14. That reply never has another kind of line, or one that doesn't name my crew.
15. Two readings of one leg whose lengths differ by more than 0.50 m are never both used.
16. Once one misreading or one misnamed marker is noticed, the margins cover it, also where compasses err within their tolerances. README.md lists the exceptions.

## Other rules

### Positions
- The instruments are taken to have a standard error of 5 cm for the tape and 1° for the compass and the slope gauge. Errors are spread by least squares, so a long leg takes more of one than a short leg. Entrances count as exact.
- Positions, setting aside and copies go by corrected bearings, and never by a compass's name. A bearing that's corrected to due north counts as written 0°, and a correction of 0 leaves 360° as it was written.

### Setting aside
- A measurement is set aside if it misses what the others say by more than five standard errors. So are all the measurements between two markers if their average does, as when one of the markers is misnamed. It's judged afresh after each upload, so later measurements can bring it back.
- When a loop doesn't close, the likeliest leg is set aside. If two readings of one leg are equally likely to be the slip, one that names another crew's marker goes first. After that it goes by their lengths and directions, however they were written.
- If a leg's lengths differ by more than 0.50 m, the largest group of them that doesn't stays in use, unless a loop shows that it's wrong. Between groups of one size, it's the one that fits the loops best, then the one whose readings name no other crew's marker, and then the longest.
- The copy that stands for a reading is one that names no other crew's marker, if there is one, and then the first by crew, markers and numbers. So a copy can change which of several equally suspect legs is blamed, though the margins allow for each of them.
- In a large mine, once there are from about 50 to 1,000 bad readings, depending on its loops, the rest are set aside in bulk. Which leg of a loop gets the blame is then arbitrary. With thousands, margins can be so wide that everything warns.

### Margins
- A margin starts at four standard errors. The allowance for each compass is worked out with the same readings set aside.
- A reading that's set aside leaves a *doubt*, which is the size of its loop's failure to close, and as much as the compasses' tolerances could have cancelled around that loop, even that reading's own. The doubt is added to margins wherever the mistake could have moved a marker:
  - Beyond any leg that could be the cause, even one that was measured twice.
  - At any marker whose name could stand for two places. That's either marker of a reading that's set aside and not outvoted, and any other on its loop, unless loops that close join its two legs there. Each tunnel that goes on from such a marker has the doubt too, unless loops that close join it to the way in.
  - If that name is an entrance's, which has no margin, in the tunnels from it that were measured by the crews whose legs on the loop name it. A reading with copies counts here as measured by just the crew whose copy stands for it.
- A marker on a rough loop through a doubtful one also has the distance that this loop has pulled it.
- A reading is *outvoted* once most of its own leg's readings are in use, and then leaves no doubt. A crew that others overrule is protected in two ways, until it drops its reading or has one in use:
  - If it has a marker on or beyond the leg, and none of its readings of the leg is in use, its outvoted reading still widens the margins beyond the leg.
  - If its readings in use don't join the leg's two markers by any route, its own markers beyond the leg have margins that cover where its own readings put them, whatever other crews' loops say.

### Warnings
- A stretch is a straight line between its markers, with the wider of their margins. A tunnel's width isn't known, so the warning distance has to allow for it. A stretch that's unlocated can't warn, and its loops aren't checked.
- Tunnels that meet still warn, because a crew can branch off another's tunnel and then dig right beside it. So a shared entrance has a warning that never ends, and so does a tie between two crews that a third measured.
- A crew is warned about its separate workings, which its own stretches don't join. It isn't warned within one working.
- Each stretch is paired with just one stretch of each crew in range: the closest on the map of those that rate a warning, or else of those that are nearby. It's also named where it is another stretch's pair.
- Every crew sees every marker and measurement. A warning is a state and not a message, so one that ends before a handheld asks is never shown there.
- `WARNINGS` carries on from a cursor for as long as the server remembers the handheld's warnings, even once it has forgotten the handheld's older map. The next `SYNC` or `WAIT` is then `full`.

### Quotas and connections
- For the quota, a measurement closes a loop if its crew's own work already joins its ends, counting all entrances and other crews' markers as joined. So each stretch that it measures for another crew is a loop. Measuring a stretch again isn't one.
- A check of `main` is one of a crew's 8, and an unchecked `main` isn't. A crew that has only checks isn't one of the mine's 50.
- A connection is closed after 5 minutes without a request, or 30 s of silence partway through one.
