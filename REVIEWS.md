# Reviews

## 2027-01-08, after the ticket for `WARNINGS`

Two bugs, each of which loses a real warning. All runs were of the built server, with site.example.json and the crews condor, llama and puma, unless they say otherwise.

### Bug 1: one misnamed marker on a loop moves another tunnel, keeps its margins narrow and ends its warning

Condor and llama upload these, which are right. Both get `WARNING condor condor/1 condor/2 llama llama/1 rosario 4.48 10.00`.

    condor: ADD adit condor/1 20 90 0
    condor: ADD condor/1 condor/2 20 90 0
    llama:  ADD rosario llama/1 50 270 0

Puma then measures a 20 m square from adit. Every reading is right, but it takes the far corner for `condor/1`, and so uses that name on the way in and on the way out.

    puma: ADD adit puma/10 20 180 0
    puma: ADD puma/10 condor/1 20 270 0
    puma: ADD condor/1 puma/12 20 0 0
    puma: ADD puma/12 adit 20 90 0

**The right answer:** both crews keep a `WARNING`, since their faces are still 10 m apart, and condor/2's margin covers (40, 0). README.md said that once a single misnamed marker is noticed, the margins cover it. This is one mistake, on a loop, and it's noticed, so none of the limits at the top of that page applies. Rule 8 of NOTES.md also has a margin cover where I measured my marker, if only other crews' readings outvote the one leg that leads to it.

**What it did:** condor and llama have no `WARNING` or `NEARBY` about each other, and llama's `WARNINGS` gets `full current 0`. Condor's face is drawn 44.72 m from where it is, with a margin of 2.01 m.

    MARKER condor/2 0.00 -20.00 4200.00 2.01
    LEG condor adit condor/1 20.00 90.00 0.00 set-aside 44.72

It's the same with `"compass_tolerance": 2`, after condor adds the backsight `ADD condor/1 adit 20.02 270.3 0`, and if condor measures the square itself and writes `condor/1` for `condor/11`. With just puma's first two lines, the margin is 49.17 m and the warning stays.

### Bug 2: one noticed slip escapes the margins if the compasses also err within their tolerance

Add `"compass_tolerance": 2` to the site file, as README.md advises. Condor's tunnel runs 40 m east and then 500 m north, llama's runs 500 m north, and a cross-cut joins them. Condor's compass reads 2° high, and llama's 2° low. The only mistake is that condor's first bearing is read off the wrong end of the needle, as 272 for 92. Puma's face is really 5 m from condor/4.

    condor: ADD adit condor/0 40 272 0
    condor: ADD condor/0 condor/1 20 2 0      and so on, up to condor/24 condor/25
    condor: ADD condor/25 llama/25 60 92 0
    llama:  ADD rosario llama/1 20 358 0
    llama:  ADD llama/1 llama/2 20 358 0      and so on, up to llama/24 llama/25
    puma:   CHECK main 0 0
    puma:   ADD rosario puma/1 80 0 0
    puma:   ADD puma/1 puma/2 55 270 0

**The right answer:** condor and puma get a `WARNING`, and the margins cover condor/0 at (40, 0) and condor/4 at (40, 80). README.md said that margins cover a single bad reading once it's noticed, and says that they include each compass's tolerance. The slip isn't in a dead end or hidden, there's no second one, and no compass is beyond its tolerance.

**What it did:** condor and puma have no `WARNING` about each other. The most urgent line is `NEARBY condor condor/4 condor/5 puma puma/1 puma/2 11.09 82.18`, which says that they're at least 11.09 m apart. Condor/0 is 80 m out and condor/4 is 77 m out.

    MARKER condor/0 -39.98 1.40 4200.00 60.50
    MARKER condor/4 -37.18 81.35 4200.00 63.41
    LEG condor condor/25 llama/25 60.00 92.00 0.00 set-aside 45.12

With the slip alone, or the compass errors alone, both markers are within their margins and there's a `WARNING`.

### Known gaps that could hurt, for the owner to decide

README.md or NOTES.md names each of these, but for the last. C is condor's `ADD adit condor/1 40 90 0`, and L is llama's `ADD rosario llama/1 50 270 0`, which together give a warning.

- **Another crew can end my warning.**
  - By outweighing me. With llama's face 15 m from C's, puma's 20 readings of C's leg, from 36.80 to 36.99 m, turned the `WARNING` into a `NEARBY`. They cut the margin from 2.81 to 0.58 m, and nothing was set aside.
  - By claiming a perfect compass. With a site tolerance of 2, puma's `CHECK main 0 0` and one reading of 40.01 m cut that margin from 4.21 to 2.69 m, and ended a warning at 17 m.
  - By outvoting a reading that was made for me. If puma measured C, llama's readings of 10 and 10.01 m leave condor/1 30 m out, with a margin of 0.53 m and no warning.
  - By dropping the leg that my tunnel hangs from. My markers become unlocated, and the warning ends just as if the danger had.
- **Another crew can narrow my margin by copying.** Puma's copies of two 200 m legs from two of condor's compasses cut one from 33.73 to 20.38 m.
- **Some mistakes get no margin.** C written as 4 m gives a margin of 0.36 m and no warning. Two such readings outvote the right one, and leave 0.26 m. In a loop of 400 m, a 16 m leg written as 1.6 m is used, with a margin of 0.24 m.
- **Dropping what was set aside can end a real warning.** With C and the same leg at 270°, it's C that's set aside. Dropping it leaves the face 80 m out, with a margin of 2.81 m.
- **The example site file allows for no compass error.** A face 500 m in has a margin of 7.07 m, and 1° moves it 8.7 m.
- **A crew isn't warned within one working,** even with its face 1 m from its own tunnel.
- **One bad tie floods other crews with warnings.** A 10 m tie between markers 800 m apart gave 39 warnings between two tunnels that are 100 m apart.
- **`WARNINGS` after a restart wipes the handheld's map,** just as its crew is about to go down.
- **Five crews can fill the mine's quota,** after which a sixth gets `ERR full` for its first leg.
- **A data file that's cut short loses confirmed uploads, with only a line in the log.** With the written part of the store's journal cut in half by hand, the server started and served 1 of 20 legs as `current`. A changed byte or an empty journal stops it, with exit code 4.

### What else was tried, and held

- 4,000 random steps by six handhelds: uploads, drops, checks, `SYNC` and `WARNINGS`, kills and restarts, and drops of 6,000 legs at a time. Each update agreed with a fresh `SYNC`, and `WARNINGS` had only the crew's own lines.
- 12,500 simulated surveys. With steady errors and no slip, every marker was within its margin in the 528 that had something set aside. So it was for one noticed slip with otherwise exact readings.
- Odd numbers, names and cursors, lines of 256 and 257 bytes, and 11 odd site files.
- A chain of 50,000 legs of 200 m at UTM coordinates, and 50,000 readings of one leg, each drawn in about a second or less. 4,000 reversed backsights took 9 s.
- 100 full `SYNC`s at once, and one that was read over 76 s.
- Writes that fail at a file size limit. Those uploads got `ERR down`, and just the confirmed ones were on the map, before and after a restart.
