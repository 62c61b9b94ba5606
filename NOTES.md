# Notes

## Open questions
- Should a reading that's set aside at an entrance widen every tunnel from that entrance? For now it widens just those of the crews whose legs there are on its loop, since one slip would otherwise raise warnings across the mine. So rule 16 fails if a second crew mistakes the same place for that entrance.
- Should a reading that its own leg's readings outvote still allow for a misnamed marker? For now it doesn't, so that a third reading settles a slip. So rule 16 fails if a crew uses a name again from the same marker, and measures just one of the two legs twice.

## Rules that must always hold
1. An entrance never moves.
2. The same measurements and checks give the same map, in whatever order they were uploaded, and however often.
3. If my tunnel may be within the warning distance of another crew's, allowing for measuring error, we both get the same warning, whoever measured it.
4. A small error is spread around its loop. A bad one is set aside, and that never takes a tunnel off the map.
5. A measurement that isn't connected to an entrance is shown as unlocated, and is never given a made-up position.
6. A handheld that has caught up shows the same as one that has just fetched the whole map, even if it fetched just its warnings in between.
7. An upload that was confirmed is never lost, none is saved in part, and no other crew can change it.
8. If only other crews' readings outvote mine on a leg that my markers hang from, whoever's markers it joins, their margins still cover where my reading put them.
9. However many copies of a reading there are, they count as one.
10. A corrected reading puts every marker where the right bearing would have, whether I checked the compass before or after uploading it. A tolerance never changes a position or what's set aside.
11. If readings are wrong only by steady compass errors within their tolerances, every located marker is within its margin.
12. A confirmed check is never lost, and no other crew can change it.
13. Once it has applied the reply to `WARNINGS`, my handheld shows exactly the `WARNING` and `NEARBY` lines that my crew has on that map.
14. That reply never has another kind of line, or one that doesn't name my crew.
15. Two readings of one leg whose lengths differ by more than 0.50 m are never both used.
16. Once one misreading or one misnamed marker is noticed, the margins cover it, also where compasses err within their tolerances. README.md lists the exceptions.

## Other rules
- The instruments are taken to have a standard error of 5 cm for the tape and 1° for the compass and the slope gauge. Only a compass is taken to have a steady error too.
- Positions, setting aside and copies go by corrected bearings, and never by a compass's name. A bearing that's corrected to due north counts as written 0°, and a correction of 0 leaves 360° as it was written.
- For each compass, a margin also has the distance that its marker would move if all that compass's readings in use were turned by its tolerance, with the same readings set aside. Copies count as made with whichever of their compasses has the widest tolerance, or the first of those by crew and then name.
- Another crew's readings can narrow the allowance for my compass. A crew that claims a tolerance of 0 and measures my legs again takes its share of the weight from my compass. One that copies legs from two of my compasses, with a tolerance at least as wide, can make their errors cancel. The margins are right if its checks and compass names are honest. If they aren't, that can end a real warning.
- Errors are spread by least squares, so a long leg takes more of one than a short leg. Entrances count as exact.
- A measurement is set aside if it misses what the others say by more than five standard errors. So are all the measurements between two markers if their average does, as when one of the markers is misnamed. It's judged afresh after each upload, so later measurements can bring it back.
- If a leg's lengths differ by more than 0.50 m, the largest group of them that doesn't stays in use, unless a loop shows that it's wrong. Between groups of one size, it's the one that fits the loops best, then the one whose readings name no other crew's marker, and then the longest.
- When a loop doesn't close, the likeliest leg is set aside, and the markers that depend on that guess get a wider margin until the crews measure again. That can raise needless warnings, and one tie to a misnamed marker far away can raise them across the mine until it's dropped.
- No margin covers a mistake in a dead end, or one that a long loop is too rough to show. Measuring the leg again from its other end checks its readings, but not its markers' names.
- The copy that stands for a reading is the first by crew, markers and numbers, but one that names no other crew's marker comes before any that does.
- A copy adds no weight or vote, but can change which of several equally suspect legs is blamed, since that goes partly by who measured a leg and how it was written. The margins allow for each of those legs.
- If two readings of one leg are equally likely to be the slip, one that names another crew's marker is set aside first. After that it goes by their lengths and directions, however they were written.
- Two mistakes on the same loops can get good readings set aside in their place, and the margins don't always cover that.
- In a large mine, once there are from about 50 to 1,000 bad readings, depending on its loops, the rest are set aside in bulk. Which leg of a loop gets the blame is then arbitrary. With thousands, margins can be so wide that everything warns.
- Before dropping a measurement that was set aside, measure its loop again. Dropping it ends the wider margins, even if the fault was in another leg.
- A margin starts at four standard errors. Beyond any leg that could be the cause of a loop's failure to close, it also has the size of that failure. That includes as much as the compasses' tolerances could have cancelled around the loop, even that of the reading that's set aside. A leg that was measured twice could still be the cause.
- So could a marker whose name stands for two places. That's either marker of a reading that's set aside and not outvoted, and any other on its loop, unless loops that close join its two legs there. Such a marker has the size of the failure in its margin, and so does each tunnel that goes on from it, unless loops that close join that to the way in.
- An entrance has no margin. If its name could be the cause, the failure goes to the tunnels from it that were measured by the crews whose legs on the loop name it.
- A marker on a rough loop through a doubtful one also has the distance that this loop has pulled it.
- A reading that's set aside adds nothing to margins once most of its own leg's readings are in use, unless that reading's crew has a marker on or beyond the leg, and none of its readings of the leg is in use. Then it widens the margins beyond the leg, until the crew drops it or has one in use.
- If a crew's reading is set aside, and its readings in use don't join those two markers by any route, its own markers beyond that leg have margins that cover where its own readings put them, whatever other crews' loops say.
- A reading that one crew made for another keeps no doubt when it's outvoted, so two wrong readings can end that tunnel's warning. The markers' crew can prevent that by uploading a copy. Such copies need a separate compass name for each compass that really made them, with that one's correction and tolerance, or their margins can be too narrow.
- A margin doesn't cover a reading that others outweigh while it stays in use. Many readings from another crew can move a marker by 0.50 m along a leg, or nearly five standard errors across it, and narrow its margin, which can end a real warning.
- A stretch is a straight line between its markers, with the wider of their margins. A tunnel's width isn't known, so the warning distance has to allow for it.
- Tunnels that meet still warn, because a crew can branch off another's tunnel and then dig right beside it. So a shared entrance has a warning that never ends, and so does a tie between two crews that a third measured.
- A crew is warned about its separate workings, which its own stretches don't join. It isn't warned within one working.
- Each stretch is paired with just one stretch of each crew in range: the closest on the map of those that rate a warning, or else of those that are nearby. It's also named where it is another stretch's pair.
- A stretch whose measurement was set aside still warns. An unlocated one can't, and its loops aren't checked.
- A crew may drop a tunnel that others depend on, which leaves theirs unlocated and without warnings.
- Every crew sees every marker and measurement. A warning is a state and not a message, so one that ends before a handheld asks is never shown there.
- `WARNINGS` carries on from a cursor for as long as the server remembers the handheld's warnings, even once it has forgotten the handheld's older map. The next `SYNC` or `WAIT` is then `full`.
- `compass_tolerance` is read as the site file's other numbers are, so it has at most two decimal places, and may be in quotes.
- Entrances can be added and the two distances changed, by a restart. An entrance that was entered wrongly stays, so add it again under another name.
- A crew that's taken out of `CREWS` keeps its measurements and checks on the map, and nobody can add a tie to its markers. To lock a crew out, change its token instead.
- For the quota, a measurement closes a loop if its crew's own work already joins its ends, counting all entrances and other crews' markers as joined. So each stretch that it measures for another crew is a loop. Measuring a stretch again isn't one.
- A check of `main` is one of a crew's 8, and an unchecked `main` isn't. A crew that has only checks isn't one of the mine's 50.
- A connection is closed after 5 minutes without a request, or 30 s of silence partway through one.
