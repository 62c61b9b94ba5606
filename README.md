# Cooperative mine survey map

This is a TCP server for mining crews that dig their own tunnels in the same mountain. It joins their tape, compass and slope measurements into one live map, and warns both crews when their workings draw close. It spreads small errors around loops, sets aside measurements that disagree badly, and gives each marker a *margin*, which is how far it may be from where it's drawn.

**Put `"compass_tolerance": 2` in the site file.** A compass errs the same way on every leg, and 1° moves a face 500 m in by almost 9 m. Without that setting, a compass that hasn't been checked is taken to have no such error.

**The lack of a warning doesn't mean that the rock ahead is solid.** The server only knows the tunnels that have been measured and connected to an entrance, and it can't notice every mistake in measuring them. [Limits](#limits) says what it misses, and [How sure we are](#how-sure-we-are) says what is proved and what is only tested.

## Running it

Build the server, and start it with two crews and the example site, whose two entrances are 100 m apart.

    stet build
    export CREWS=condor:condor-0123456789ab,llama:llama-0123456789ab
    tmp/main --listen 127.0.0.1:7000 --site site.example.json --data data

Then, in another bash shell, have each crew upload one leg. They're digging toward each other.

    send() { exec 3<> /dev/tcp/127.0.0.1/7000; printf '%s\n' "$@" >&3; timeout 1 cat <&3; }
    send 'HELLO condor-0123456789ab' 'UPLOAD 1' 'ADD adit condor/1 40 90 0'
    send 'HELLO llama-0123456789ab' 'UPLOAD 1' 'ADD rosario llama/1 50 270 0' SYNC

That prints the following, with another cursor after `MAP`. The two faces are 10 m apart on the map, and may really be as close as 3.68 m.

    OK condor
    OK 1 0
    OK llama
    OK 1 0
    MAP llama:3f9c0a6e5d41b728:3 full current 7
    WARNING condor adit condor/1 llama llama/1 rosario 3.68 10.00
    MARKER adit 0.00 0.00 4200.00 0.00
    MARKER condor/1 40.00 0.00 4200.00 2.81
    MARKER rosario 100.00 0.00 4200.00 0.00
    MARKER llama/1 50.00 0.00 4200.00 3.51
    LEG condor adit condor/1 40.00 90.00 0.00 used
    LEG llama rosario llama/1 50.00 270.00 0.00 used

## Settings and data

`CREWS` has each crew's name and token. Make real tokens from 16 random bytes. Nothing is encrypted, so keep the server on the cooperative's own network. A crew that's taken out of `CREWS` keeps its measurements and checks on the map, and nobody can add a tie to its markers. To lock a crew out, change its token instead.

The site file gives the entrances, and the warning and nearby distances, all in metres. The nearby distance can't be the shorter. Its `compass_tolerance` is 0 to 10°, or 0 if it's left out, as in site.example.json. Its numbers have at most two decimal places, and may be in quotes. The server won't start with a bad setting, and exits with code 2.

A restart may add entrances, and change the two distances and the tolerance. An entrance that was entered wrongly stays, so add it again under another name.

**Set `DATA_THERE=1` after the first start.** The server then refuses to start if it can't find its data. Otherwise it starts with an empty mine, and reports no warnings.

Data from before compasses had names still opens, with every bearing from `main`. An earlier build can't open it after that, so copy it first if you may go back.

## Measuring

**Measure each leg from both ends.** That catches a tape that's misread by more than 0.50 m, and a direction that's out by more than about 7°, or more on a short leg. It doesn't catch a misnamed marker.

**Correct a reading that's set aside soon.** Until then, either of its markers may be a name for two places, so their margins allow for both, as do those of the tunnels that go on from them. But measure its loop again before you drop it. Dropping it ends the wider margins, even if the fault was in another leg.

**If another crew measured your tunnel for you, upload a copy of its readings.** Otherwise two wrong readings can outvote one of them, and end your warning. Give such copies a separate compass name for each compass that really made them, with that one's correction and tolerance, as in `CHECK llama-main -9 1` and a bearing of `99@llama-main`. Under your own `main`, different compasses' errors are taken to cancel where a tunnel doubles back, which cut one margin from 22.60 m to 5.91 m. Whenever that crew changes its check, change yours to match.

## Checking a compass

1. Choose two entrances that can see each other, as far apart as you can. Work out the true bearing between them from the site file, which is `atan2(difference in east, difference in north)`. From adit to rosario, it's 90°.
2. Sight from one to the other several times, away from rails and other iron, and average the bearings as the handheld would upload them. Say that's 99°.
3. The correction is the true bearing less that average, which is -9° here. Add or subtract 360° if it's outside -180 to 180°.
4. The tolerance is how far the correction could still be out. Allow for the spread of your sightings, and for the entrances' positions, where 1 m in 100 m is 0.6°.
5. Upload the two, as in `CHECK main -9 1`.

**Magnetic declination goes in the handheld or in the correction, never both.** These steps put it in the correction, unless the handheld has already allowed for it.

**A compass that has changed needs a new name,** as after a knock, a repair or a new declination in its handheld. A check applies to every bearing of its compass, whenever that was uploaded, so checking it again under the old name would turn its earlier tunnels too.

## The protocol

Requests and replies are lines of words. A request's line can have 256 bytes.

| Request | Reply |
|-|-|
| `HELLO token`, which comes first | `OK crew` |
| `UPLOAD n`, and then n lines, up to 1,000 | `OK added dropped`, once all of it is on disk |
| `SYNC` or `SYNC cursor` | An update |
| `WARNINGS` or `WARNINGS cursor` | An update with just the crew's `WARNING` and `NEARBY` lines |
| `WAIT cursor` | An update, once the map changes, 30 s pass or another request arrives |

### Uploads

    ADD from to length bearing slope
    DROP from to length bearing slope
    CHECK name correction tolerance
    UNCHECK name

A marker is an entrance, or `crew/name`. Any crew can tie its work to another's marker by naming it. A name is 1 to 24 of `a-z`, `0-9`, `-` and `.`. A length is over 0 and up to 200 m. A bearing is 0 to 360°, and once corrected is clockwise from the site file's north. A slope is -90 to 90° up from level. Numbers have at most two decimal places.

A bearing may end with the name of one of the uploader's compasses, as in `90@old`. A plain one means its compass `main`, so `90@main` is the same as `90`. The compass is part of a measurement's contents.

`CHECK` sets or replaces the check of one of the uploader's compasses, and `UNCHECK` removes it. The correction, -180 to 180°, is added to every bearing of that compass, wrapping at 360°. The tolerance, 0 to 10°, is the steady error that may remain. An unchecked `main` has no correction, and the site file's `compass_tolerance`. When an upload ends, any other compass that the crew's measurements name must have a check.

Lines apply in order. An `ADD` or a `CHECK` that changes something counts as added, and such a `DROP` or `UNCHECK` as dropped.

**Name the markers in your tunnels as your own,** and have anyone who measures for you do the same, since warnings go by those names. A measurement that names another crew's marker, and none of the uploader's, is a tunnel of each crew that it names. Any other is the uploader's tunnel alone. The `LEG` line, the quota and the right to drop it are always the uploader's.

A measurement has no id but its crew and contents, so it's safe to repeat an upload that got no reply. To correct one of your own, drop it and add the right one in the same upload.

Readings between the same two markers are *copies* if they give exactly the same length and corrected direction, whoever uploaded them and with whichever compass. That includes one written backward, 360° for 0°, and any bearing at a slope of 90° or -90°. Copies count as one on the map, even if one is an honest backsight, and all show the same status. Each is still saved, counted in replies and quotas, listed as written and dropped by itself. Every crew that has a copy counts as having made that reading. Its compass is whichever of theirs has the widest tolerance, or the first of those by crew and then name.

### Updates

An update is `MAP cursor scope freshness n` and then n lines. Apply all of them before showing any, and send that cursor next time.

- The scope is `changes`, or `full` if the handheld should first forget what it has, as after the server restarts.
- The freshness is `current` if the map includes every upload that was confirmed before the request. It's `behind` if that took over 10 s to draw. **Show that to the user,** and ask again.

Each line is a subject and a detail, which replaces the subject's earlier one. The detail `gone` removes the subject.

| Subject | Detail |
|-|-|
| `WARNING crew from to crew from to` | `least mapped` |
| `NEARBY crew from to crew from to` | `least mapped` |
| `MARKER name` | `east north up margin`, or `unlocated` |
| `LEG crew from to length bearing slope` | `used`, `unlocated`, or `set-aside` and the metres that it's out by |
| `COMPASS crew name` | `correction tolerance`, for each check |

A `LEG` has its bearing as it was uploaded, as in `90.00@old`, or `90.00` for `main`.

A marker may be anywhere within its margin. That includes, for each compass of every crew, how far the marker would move if all that compass's readings in use were turned by its tolerance. `mapped` is the distance on the map between two stretches of tunnel, and `least` is that less both stretches' margins. It's `least` that is compared with the warning and nearby distances. Those two kinds of line go only to the crews that they name.

### Just the warnings

`WARNINGS` is for a crew that's about to go down, and can't wait for the map. On a full mine, a `SYNC` after a restart is 5 MB, of which one crew's warnings have been 0.1 to 0.55 MB, or more where [crews share a tunnel](#size-and-speed).

Its reply is an update like any other, and waits for the drawing as `SYNC` does. It has only the crew's `WARNING` and `NEARBY` lines, written and ordered as `SYNC` has them. There's no waiting form of it.

- With the cursor of the handheld's last update, the scope is `changes`, and the lines are those that have appeared, changed or gone since. The handheld's markers, legs and checks stay as they were, so a warning may name a marker that it doesn't have yet.
- With no cursor, or one that the server can't carry on from, the scope is `full`, and the lines are all that stand now. The handheld forgets its map too, as with any `full`.

A handheld keeps just one cursor, whichever request it came from. The next `SYNC` or `WAIT` with it brings the part of the map that was left out, and `WAIT` does so at once. That update is `full` if the handheld has no map to carry on from.

### Errors

| Reply | Meaning |
|-|-|
| `ERR denied` | There was no valid `HELLO`. The connection closes. |
| `ERR unknown` | That's not a request, or the line is too long. The connection closes. |
| `ERR bad n` | Line n of the upload is malformed or out of range. Nothing was saved. |
| `ERR marker n` | Line n names an entrance or a crew that doesn't exist. Nothing was saved. |
| `ERR compass` | The upload would leave one of the crew's measurements naming a compass, other than `main`, that has no check. This is judged before the quotas. Nothing was saved. |
| `ERR full` | The upload is over a quota. Nothing was saved. |
| `ERR down` | The upload may or may not have been saved. Send it again. |
| `ERR busy` | The server has just started, and has no map yet. Ask again. |

The quotas let a crew have 8 checks, and 10,000 measurements that close 1,000 loops. The mine can have 50 crews, with 50,000 measurements and 5,000 loops between them.

## Limits

### Errors that margins don't cover

- They don't cover a mistake in a dead end, or one that a long loop hides. In a loop of 400 m, a 16 m leg written as 1.6 m can put a marker 14 m out, with a margin of 0.24 m.
- Two mistakes on the same loops can get good readings set aside in their place, and the margins don't always cover that.
- They cover one misreading or misnamed marker once a reading is set aside for it, except in these cases:
  - Most readings of that same leg outvote the one that's set aside, and its crew has one of those too, or has no marker on or beyond the leg. It's then taken for a slip. So if you use a name again from the same marker, and measure just one of the two legs twice, the face beyond can be hidden.
  - A place is mistaken for an entrance, and a crew with no leg from there on the failing loop measures a tunnel from it too. That tunnel's margins stay narrow. So can those of a tunnel that the mistaken crew measured, once another crew has uploaded a copy of its first leg.
  - The mistake's own loop hides it, or a compass's error cancels it there, and it only tips another loop into failing. With steady errors of up to 10°, that was about 1 in 10,000 of the simulated mistakes that were noticed. src/known_escape.tests has one.
- They don't cover a compass that's further out than its tolerance, or any steady error of a slope gauge.
- Copies go stale when the crew that measured changes its check. Until the copying crew changes its own to match, they count as second readings, which pull the markers toward the old bearings and narrow their margins.

### What other crews can do to your warnings

- Another crew's readings can narrow the allowance for your compass. It can measure your legs again under a tolerance of 0, or copy legs from two of your compasses under one name, so that their errors cancel. If its checks or compass names aren't honest, that can end a real warning.
- Another crew can end a real warning with many readings that are only a little wrong, since yours then stays in use but is outweighed. They can move a marker 0.50 m along a leg, or nearly five standard errors across it, which is 3.5 m on a 40 m leg, and narrow its margin too. The same goes for a loop of your own that's too rough to show their error, if they back it with surer loops.
- Two wrong readings can outvote one that another crew made for you, unless you have [uploaded a copy](#measuring).
- A crew may drop a tunnel that others depend on, which leaves theirs unlocated and without warnings.
- A tie to a crew that has left can be dropped, but can't be corrected until that crew is back in `CREWS`.

### Needless warnings

- Error that two tunnels share is counted against both. So two branches that are deep in one shared tunnel can warn while they're far apart.
- Until a reading that's set aside is corrected, its wider margins can raise warnings. Where a branch leaves a shared tunnel, one slip can do that for every crew further in. One tie to a misnamed marker far away can do it across the mine.

### Lost data

- A server that can't find its data starts empty and reports no warnings, unless `DATA_THERE=1` is set.
- If the journal in the data folder is cut short by hand, confirmed uploads are lost, with only a line in the log.

### Size and speed

- A mine that fills the quotas, with an entrance for each crew, is redrawn in about 2 s and 250 MB, or 3 s with 8 compasses per crew.
- A full mine can be larger than that. With 50 crews off one tunnel, one crew's warnings were 1.4 MB, and the server took 440 MB. One slip made that 3.4 MB and 1 GB.
- The worst nonsense that we could fit in the quotas takes a minute or two and 3 GB.
- If a drawing is over the limit in `STET_MEMORY`, the map stays `behind` until crews drop enough of what caused that.

## How sure we are

It's proved that entrances never move, that the order of measurements doesn't matter, that both crews are warned whenever the map and its margins put them in range, and that the lines chosen for a handheld bring it up to date. Whether the map and its margins match the real mine is only tested, in simulated surveys. `stet prove` runs the proofs, and `stet test --scripts` runs the tests.

The list below has the details, and its numbers are those of the rules in NOTES.md. Several of them share these gaps:

- **Nothing proves that a marker is really within its margin.** The proofs about warnings take the map's places and margins as given.
- The proofs cover each drawing and request that finishes. It's only tested that a map does get drawn, that a valid upload is accepted and that replies get sent.
- It's only tested that the map's markers, legs, distances and checks are written correctly as lines.
- It's only tested that a `SYNC`, `WAIT` or `WARNINGS` is answered as that kind of request, for the crew that signed in and the cursor that it sent.

1. **Entrances.**
   - Proved: each is drawn exactly where the site file says, whatever has been measured. No change to the stored data moves or removes one.
   - Checked at run time: the store checks that again at each change, and the server won't start with a site file that moves or leaves out one.
2. **Order.**
   - Proved: with the same checks, the same measurements give the same markers, margins, legs and warnings, in any order and with any repeats.
   - Only tested: that the order in which different compasses were checked doesn't matter.
3. **Warnings.**
   - Proved: if the map and its margins put a stretch of my tunnel within the warning distance of another crew's, we both get the same `WARNING`, whoever measured them. It names my stretch and one of theirs. Within the nearby distance, there's at least a `NEARBY`.
   - Proved: no pair is chosen for such a line unless it's in range, and no crew is given a tunnel that isn't its own.
   - Proved: given a distance and two margins, `least` is no more than any distance that they allow.
   - Only tested: working out the distance between two stretches, and the crew in a marker's name. So is that the closest stretch is the one named, that no third crew gets the line, and that a crew is warned about its own separate workings.
   - Only tested: that tunnels which are truly close get a warning, in simulated surveys of mines whose true shape is known. Nothing has been tried on real instruments.
4. **Errors.**
   - Proved: a measurement that's set aside stays on the map, and its markers stay located. They go where the other readings put them, which may be far from where it did, and its stretch warns from there.
   - Only tested: the fit, against a slow and plain version, and what's set aside, against simulated surveys.
5. **Unlocated measurements.**
   - Proved: the map has every measurement and no others. A marker has a place, and its legs are located, exactly when measurements connect it to an entrance.
6. **Catching up.**
   - Proved: a handheld that applies the lines chosen for its cursor shows the latest map for its crew, however many versions it has missed, and so does one that starts afresh. A reply has just those lines, and counts them. A cursor of another crew, or with another run's id, gets a `full` update.
   - Proved: that holds too with any number of `WARNINGS` in between. The next `SYNC` brings all of the map that they left out.
   - Proved: a reply says `current` exactly when its map includes every change that was saved when the server took up the request. That relies on the store counting every change, which is proved and also checked at run time.
   - Only tested: that a handheld can split the reply back into subjects and details, and that each run has a new id, which is 8 random bytes.
7. **Uploads.**
   - Proved: an upload is made as the crew whose token was accepted on its connection, and can't add or drop another crew's measurements. All of it takes effect in one change to the store, which loses no other measurement, and the reply is `OK` only if that change succeeded.
   - Only tested: parsing its lines, checking tokens, quotas, and crews that upload at once. The proofs take Stet's store on trust, and it's tested that an upload is whole and kept through crashes and disk faults.
8. **Outvoted readings.**
   - Only tested: margins still cover where a crew measured its markers when other crews outvote a leg that they hang from, in simulated surveys. That's whoever has the leg's markers, and whether they measure that leg or other ways to those markers. They narrow again once it agrees or drops its reading.
9. **Copies.**
   - Proved: going by corrected bearings, no two copies go into the fit, which decides the positions and what's set aside, and all copies have the same status.
   - Only tested: that the positions and margins are then what one of the copies gives alone, apart from the protection that a copy gives its crew against being outvoted, and that a difference of 0.01 makes a second reading count.
10. **Corrections.**
    - Proved: a corrected bearing is the uploaded one plus its own compass's correction, give or take 360°. Each marker is where it would be if those bearings had been uploaded plainly, with no checks and no tolerance. So neither a tolerance nor a compass's name moves one.
    - Only tested: that the same readings are then set aside.
11. **Steady errors.**
    - Proved: the tolerance that's chosen for a reading is at least as wide as that of each of its copies.
    - Only tested: finding each copy's tolerance, and all that margins get from it. In simulated surveys with only steady errors, of up to 10°, every marker is within its margin. In others, margins grow by as much as markers move when each compass is really turned.
12. **Checks.**
    - Proved: after an upload that's confirmed, each compass has the check that the last line naming it left, or else the one that it had. No upload changes another crew's check.
    - Only tested: that a check is kept through crashes and disk faults, `ERR compass`, and the limit of 8.
13. **All my warnings.**
    - Proved: a handheld that applies the lines chosen for `WARNINGS` shows exactly its crew's `WARNING` and `NEARBY` lines on that map, whether it carries on from its last cursor or starts afresh. A reply has just those lines, and counts them.
    - Only tested: that `changes` leaves out the lines that haven't changed.
14. **Only my warnings.**
    - Proved: whatever the cursor, each line that's chosen for `WARNINGS` is a `WARNING` or a `NEARBY` that names the crew.
15. **Lengths.**
    - Proved: no two readings between the same two markers are both `used` on the map if their lengths differ by more than 0.50 m, whoever made them.
    - Only tested: that the commonest length is the one that stays, and that a difference of just 0.50 m is allowed.
16. **Noticed mistakes.**
    - Only tested: in simulated surveys, margins cover one misreading or one misnamed marker once it's noticed, with or without steady errors, and cover both places that a name stands for. [Limits](#limits) says when they don't.

`behind` and `ERR busy` are tested with a drawing that's made slow, or made to fail. Really running out of memory was only tried by hand. It's tested that no token reaches the log or the disk.

test/largest.py runs a full mine through the built server, test/many_slips.py runs one with 200 misread legs, test/many_compasses.py runs one with 400 compasses, and slow/nonsense.py runs the worst cases. test/old_data.sh opens data from before compasses had names.
