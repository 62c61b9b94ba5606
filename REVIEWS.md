# Reviews

These describe the program as it was when each was written. Bugs 1 to 3 have since been fixed. So have three of the gaps: using a marker's name again, the leg that my tunnel hangs from, and being outweighed by lengths that differ by over 0.50 m.

## 2027-01-08, after the ticket for `WARNINGS`

Two bugs, each of which loses a real warning. All runs were of the built server, with site.example.json and the crews condor, llama and puma, unless they say otherwise.

### Bug 1: one misnamed marker on a loop moves another tunnel, keeps its margins narrow and ends its warning

Condor and llama upload these, which are right. Both get `WARNING condor condor/1 condor/2 llama llama/1 rosario 4.48 10.00`.

    condor: ADD adit condor/1 20 90 0
    condor: ADD condor/1 condor/2 20 90 0
    llama:  ADD rosario llama/1 50 270 0

Puma then measures a 20 m square from adit. Every reading is right, but it takes the far corner for `condor/1`, and so uses that name on the way in and on the way out.

    puma: ADD adit puma/10 20 180 0
    puma: ADD puma/10 condor/1 20 270 0
    puma: ADD condor/1 puma/12 20 0 0
    puma: ADD puma/12 adit 20 90 0

**The right answer:** both crews keep a `WARNING`, since their faces are still 10 m apart, and condor/2's margin covers (40, 0). README.md said that once a single misnamed marker is noticed, the margins cover it. This is one mistake, on a loop, and it's noticed, so none of the limits at the top of that page applies. Rule 8 of NOTES.md also has a margin cover where I measured my marker, if only other crews' readings outvote the one leg that leads to it.

**What it did:** condor and llama have no `WARNING` or `NEARBY` about each other, and llama's `WARNINGS` gets `full current 0`. Condor's face is drawn 44.72 m from where it is, with a margin of 2.01 m.

    MARKER condor/2 0.00 -20.00 4200.00 2.01
    LEG condor adit condor/1 20.00 90.00 0.00 set-aside 44.72

It's the same with `"compass_tolerance": 2`, after condor adds the backsight `ADD condor/1 adit 20.02 270.3 0`, and if condor measures the square itself and writes `condor/1` for `condor/11`. With just puma's first two lines, the margin is 49.17 m and the warning stays.

### Bug 2: one noticed slip escapes the margins if the compasses also err within their tolerance

Add `"compass_tolerance": 2` to the site file, as README.md advises. Condor's tunnel runs 40 m east and then 500 m north, llama's runs 500 m north, and a cross-cut joins them. Condor's compass reads 2° high, and llama's 2° low. The only mistake is that condor's first bearing is read off the wrong end of the needle, as 272 for 92. Puma's face is really 5 m from condor/4.

    condor: ADD adit condor/0 40 272 0
    condor: ADD condor/0 condor/1 20 2 0      and so on, up to condor/24 condor/25
    condor: ADD condor/25 llama/25 60 92 0
    llama:  ADD rosario llama/1 20 358 0
    llama:  ADD llama/1 llama/2 20 358 0      and so on, up to llama/24 llama/25
    puma:   CHECK main 0 0
    puma:   ADD rosario puma/1 80 0 0
    puma:   ADD puma/1 puma/2 55 270 0

**The right answer:** condor and puma get a `WARNING`, and the margins cover condor/0 at (40, 0) and condor/4 at (40, 80). README.md said that margins cover a single bad reading once it's noticed, and says that they include each compass's tolerance. The slip isn't in a dead end or hidden, there's no second one, and no compass is beyond its tolerance.

**What it did:** condor and puma have no `WARNING` about each other. The most urgent line is `NEARBY condor condor/4 condor/5 puma puma/1 puma/2 11.09 82.18`, which says that they're at least 11.09 m apart. Condor/0 is 80 m out and condor/4 is 77 m out.

    MARKER condor/0 -39.98 1.40 4200.00 60.50
    MARKER condor/4 -37.18 81.35 4200.00 63.41
    LEG condor condor/25 llama/25 60.00 92.00 0.00 set-aside 45.12

With the slip alone, or the compass errors alone, both markers are within their margins and there's a `WARNING`.

### Known gaps that could hurt, for the owner to decide

README.md or NOTES.md names each of these, but for the last. C is condor's `ADD adit condor/1 40 90 0`, and L is llama's `ADD rosario llama/1 50 270 0`, which together give a warning.

- **Another crew can end my warning.**
  - By outweighing me. With llama's face 15 m from C's, puma's 20 readings of C's leg, from 36.80 to 36.99 m, turned the `WARNING` into a `NEARBY`. They cut the margin from 2.81 to 0.58 m, and nothing was set aside.
  - By claiming a perfect compass. With a site tolerance of 2, puma's `CHECK main 0 0` and one reading of 40.01 m cut that margin from 4.21 to 2.69 m, and ended a warning at 17 m.
  - By outvoting a reading that was made for me. If puma measured C, llama's readings of 10 and 10.01 m leave condor/1 30 m out, with a margin of 0.53 m and no warning.
  - By dropping the leg that my tunnel hangs from. My markers become unlocated, and the warning ends just as if the danger had.
- **Another crew can narrow my margin by copying.** Puma's copies of two 200 m legs from two of condor's compasses cut one from 33.73 to 20.38 m.
- **Some mistakes get no margin.** C written as 4 m gives a margin of 0.36 m and no warning. Two such readings outvote the right one, and leave 0.26 m. In a loop of 400 m, a 16 m leg written as 1.6 m is used, with a margin of 0.24 m.
- **Dropping what was set aside can end a real warning.** With C and the same leg at 270°, it's C that's set aside. Dropping it leaves the face 80 m out, with a margin of 2.81 m.
- **The example site file allows for no compass error.** A face 500 m in has a margin of 7.07 m, and 1° moves it 8.7 m.
- **A crew isn't warned within one working,** even with its face 1 m from its own tunnel.
- **One bad tie floods other crews with warnings.** A 10 m tie between markers 800 m apart gave 39 warnings between two tunnels that are 100 m apart.
- **`WARNINGS` after a restart wipes the handheld's map,** just as its crew is about to go down.
- **Five crews can fill the mine's quota,** after which a sixth gets `ERR full` for its first leg.
- **A data file that's cut short loses confirmed uploads, with only a line in the log.** With the written part of the store's journal cut in half by hand, the server started and served 1 of 20 legs as `current`. A changed byte or an empty journal stops it, with exit code 4.

### What else was tried, and held

- 4,000 random steps by six handhelds: uploads, drops, checks, `SYNC` and `WARNINGS`, kills and restarts, and drops of 6,000 legs at a time. Each update agreed with a fresh `SYNC`, and `WARNINGS` had only the crew's own lines.
- 12,500 simulated surveys. With steady errors and no slip, every marker was within its margin in the 528 that had something set aside. So it was for one noticed slip with otherwise exact readings.
- Odd numbers, names and cursors, lines of 256 and 257 bytes, and 11 odd site files.
- A chain of 50,000 legs of 200 m at UTM coordinates, and 50,000 readings of one leg, each drawn in about a second or less. 4,000 reversed backsights took 9 s.
- 100 full `SYNC`s at once, and one that was read over 76 s.
- Writes that fail at a file size limit. Those uploads got `ERR down`, and just the confirmed ones were on the map, before and after a restart.

## 2027-01-08, a second look

One more bug, which loses a real warning. No code has changed since the review above, so its two are still open. The runs were set up as its were.

### Bug 3: a tape that's misread by 10 m isn't caught by measuring from both ends

Condor's face is 9.50 m from llama's tunnel. After these two, both crews get `WARNING condor adit condor/1 llama llama/1 rosario 2.74 9.50`.

    llama:  ADD rosario llama/1 5 0 0
    condor: ADD adit condor/1 90.5 90 0

Condor then measures its leg from the other end, as README.md advises, and misreads the tape by 10 m.

    condor: ADD condor/1 adit 80.5 270 0

**The right answer:** one of the two readings is set aside, condor/1's margin covers (90.5, 0), and both crews keep a `WARNING`. README.md says that measuring from both ends "catches a misread instrument". NOTES.md gives the tape a standard error of 5 cm, and sets aside a miss of over five standard errors. These two agree exactly in direction, and their lengths differ by 140 standard errors. No error of a compass or slope gauge could explain that. SPEC.md has the server set aside measurements that disagree badly.

**What it did:** both readings are `used`, and are averaged, so nothing tells condor to measure again. The face is 5.58 m out, with a margin of 4.22 m. The `WARNING` is gone, and the line in its place says that the tunnels are at least 10.44 m apart.

    NEARBY condor adit condor/1 llama llama/1 rosario 10.44 15.08
    MARKER condor/1 84.92 0.00 4200.00 4.22
    LEG condor adit condor/1 90.50 90.00 0.00 used
    LEG condor condor/1 adit 80.50 270.00 0.00 used

Shorter legs do the same. With 20 and 18 m, 30 and 27 m, or 50 and 45 m, both are `used`, and the longer one is outside the margin. With `"compass_tolerance": 2`, both readings above are still `used`, but the wider margin keeps the warning.

### More known gaps that could hurt, for the owner to decide

README.md or NOTES.md names or implies each of the first six. L is as above.

- **Using a marker's name again can hide a face, even though it's noticed.** Condor has a loop that closes: `adit condor/1 20 90 0`, `condor/1 condor/2 20 0 0` and `condor/2 adit 28.28 225 0`. It digs on, and calls the new marker `condor/2` too: `condor/1 condor/2 40 90 0` and `condor/2 condor/4 2 90 0`. Its face is really 3 m from llama's, which is at `rosario llama/1 35 270 0`. The 40 m leg is set aside, condor/4 is 44.72 m out with a margin of 1.44 m, and llama's `WARNINGS` gets `full current 0`. This is a mistake in a dead end, but it's close to bug 1, so try it when that's fixed.
- **One slip can stop everyone's warnings in a full mine that shares a main tunnel.** I had 50 crews branch off one 500 m tunnel, with 49,500 right legs and a tolerance of 2.
  - With no mistake, a redraw took 4 s and 0.8 GB, and one crew's `WARNINGS` was 1.6 MB. README.md gives 2 to 3 s, 250 MB and 0.3 MB for a full mine.
  - One backsight of 200 m for 20 m, on the first leg, made that 8 s, 2.1 GB and 73,000 lines.
  - With `STET_MEMORY=1500M`, every map was then `behind`, and after a restart `WARNINGS` got `ERR busy`. No handheld can see which leg to drop. Once it's dropped, the map is back within about 35 s.
- **Error that two tunnels share is counted against both.** Two 10 m branches, 900 and 980 m along one straight tunnel with a tolerance of 2, get a `WARNING` of `0.00 80.00`. Deep in a shared mine, needless warnings will bury the real ones.
- **A slope gauge's steady error gets no margin.** A level tunnel runs 240 m out, 20 m across and 240 m back, with a gauge that reads 2° high and a compass tolerance of 2. Its face is 17.45 m out, with a margin of 7.77 m, and a tunnel 5 m below it gets just a `NEARBY` of `13.44 22.44`.
- **My own reading doesn't protect the leg that my tunnel hangs from.** Condor measures `adit puma/1 35 90 0` and `puma/1 condor/1 5 90 0`, and is warned about L. Puma's readings of 3.5 and 3.51 m for the first leg leave condor/1 31.50 m out, with a margin of 0.48 m and no line about llama.
- **A tie to a crew that has left can't be corrected.** Dropping it and adding the right reading gets `ERR marker 2`, so the crew has to keep the slip or leave its tunnel unlocated.
- **The copies that README.md advises go stale.** Llama measures 500 m for condor, which copies it under `llama-main`. Llama then changes its own correction by 6°, to the right one. Condor's copies now count as second readings, nothing is set aside, and the face is 26 m out with a margin of 13.73 m. Without the copies, it's in the right place. README.md doesn't say to keep that check up to date.
- **A server that can't find its data says that there are no warnings.** With the folder moved away, it starts empty and answers `full current 0`. Its log advises `DATA_THERE=1`, which README.md doesn't mention.

### What else was tried, and held

- 11,000 simulated surveys with ordinary random error and one noticed slip, of seven kinds. Three had a marker outside its margin, by 7 cm at most, which is within chance.
- 6,600 more, in mines where two other crews had 6,000 bad backsights, so that much was set aside in bulk. Two had a marker outside its margin, by 21 cm at most.
- A lattice of 6,500 legs with 122 slips of the tape. It was drawn in 5 s, with 122 legs set aside and every marker within its margin. It was the same after a SIGTERM during a drawing.
- The data folder removed, replaced, moved and put back while in use, reached through a link, and opened by a second server. Uploads that couldn't be saved got `ERR down`. After it was put back, the map had just the confirmed ones, before and after a restart.
- An upload that's cut off within its last number, has the wrong count, or takes 70 s among 900 silent strangers. CRLF, bytes that aren't UTF-8, HTTP, and a sign-in after 200 wrong tokens.
- Site files with a misspelled, repeated, null or misplaced key. Each stops the server.
