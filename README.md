# Cooperative mine survey map

A TCP server that joins crews' tape, compass and slope measurements into one live map. It spreads small errors around loops, sets aside measurements that disagree badly, and warns both crews when their workings draw close.

It only knows the tunnels that have been measured and connected to an entrance, and it can't notice every mistake in measuring them. So the lack of a warning doesn't mean that the rock ahead is solid.

- Margins don't cover a mistake in a dead end, or one that a long loop hides. In a loop of 400 m, a 16 m leg written as 1.6 m can put a marker 14 m out, with a margin of 0.24 m.
- They don't always cover two mistakes on the same loops.

**Measure each leg from both ends.** That catches a misread instrument, though not a misnamed marker.

## Running it

    stet build
    export CREWS=condor:condor-0123456789ab,llama:llama-0123456789ab
    tmp/main --listen 127.0.0.1:7000 --site site.example.json --data data

`CREWS` has each crew's name and token. Make real tokens from 16 random bytes. Nothing is encrypted, so keep the server on the cooperative's own network. The site file gives the entrances, and the warning and nearby distances, all in metres.

Then, in another bash shell:

    send() { exec 3<> /dev/tcp/127.0.0.1/7000; printf '%s\n' "$@" >&3; timeout 1 cat <&3; }
    send 'HELLO condor-0123456789ab' 'UPLOAD 1' 'ADD adit condor/1 40 90 0'
    send 'HELLO llama-0123456789ab' 'UPLOAD 1' 'ADD rosario llama/1 50 270 0' SYNC

The second crew sees this, with another cursor. The two faces are 10 m apart on the map, and may really be as close as 3.68 m.

    OK llama
    OK 1 0
    MAP llama:3f9c0a6e5d41b728:3 full current 7
    WARNING condor adit condor/1 llama llama/1 rosario 3.68 10.00
    MARKER adit 0.00 0.00 4200.00 0.00
    MARKER condor/1 40.00 0.00 4200.00 2.81
    MARKER rosario 100.00 0.00 4200.00 0.00
    MARKER llama/1 50.00 0.00 4200.00 3.51
    LEG condor adit condor/1 40.00 90.00 0.00 used
    LEG llama rosario llama/1 50.00 270.00 0.00 used

## The protocol

Requests and replies are lines of words. A request's line can have 256 bytes.

| Request | Reply |
|-|-|
| `HELLO token`, which comes first | `OK crew` |
| `UPLOAD n`, and then n lines, up to 1,000 | `OK added dropped`, once all of it is on disk |
| `SYNC` or `SYNC cursor` | An update |
| `WAIT cursor` | An update, once the map changes, 30 s pass or another request arrives |

### Uploads

    ADD from to length bearing slope
    DROP from to length bearing slope

A marker is an entrance, or `crew/name`. Any crew can tie its work to another's marker by naming it. A name is 1 to 24 of `a-z`, `0-9`, `-` and `.`. A length is over 0 and up to 200 m. A bearing is 0 to 360° clockwise from the site file's north, so a handheld has to correct for magnetic declination. A slope is -90 to 90° up from level. Numbers have at most two decimal places.

**Name the markers in your tunnels as your own,** and have anyone who measures for you do the same, since warnings go by those names. A measurement that names another crew's marker, and none of the uploader's, is a tunnel of each crew that it names. Any other is the uploader's tunnel alone. The `LEG` line, the quota and the right to drop it are always the uploader's.

A measurement has no id but its crew and contents, so it's safe to repeat an upload that got no reply. To correct one of your own, drop it and add the right one in the same upload. A crew may drop a tunnel that others depend on, which leaves theirs unlocated and without warnings.

Readings between the same two markers are *copies* if they give exactly the same length and direction, whoever uploaded them. That includes one written backward, 360° for 0°, and any bearing at a slope of 90° or -90°. Copies count as one on the map, even if one is an honest backsight, and all show the same status. Each is still saved, counted in replies and quotas, listed as written and dropped by itself. Every crew that has a copy counts as having made that reading.

### Updates

An update is `MAP cursor scope freshness n` and then n lines. Apply all of them before showing any, and send that cursor next time.

- The scope is `changes`, or `full` if the handheld should first forget what it has, as after the server restarts.
- The freshness is `current` if the map includes every upload that was confirmed before the request. It's `behind` if that took over 10 s to draw. **Show that to the user,** and ask again.

Each line is a subject and a detail, which replaces the subject's earlier one. The detail `gone` removes the subject.

| Subject | Detail |
|-|-|
| `WARNING crew from to crew from to` | `least mapped` |
| `NEARBY crew from to crew from to` | `least mapped` |
| `MARKER name` | `east north up margin`, or `unlocated` |
| `LEG crew from to length bearing slope` | `used`, `unlocated`, or `set-aside` and the metres that it's out by |

A marker may be anywhere within its margin. `mapped` is the distance on the map between two stretches of tunnel, and `least` is that less both stretches' margins. It's `least` that is compared with the warning and nearby distances. Those two kinds of line go only to the crews that they name.

### Errors

| Reply | Meaning |
|-|-|
| `ERR denied` | There was no valid `HELLO`. The connection closes. |
| `ERR unknown` | That's not a request, or the line is too long. The connection closes. |
| `ERR bad n` | Line n of the upload is malformed or out of range. Nothing was saved. |
| `ERR marker n` | Line n names an entrance or a crew that doesn't exist. Nothing was saved. |
| `ERR full` | The upload is over a quota. Nothing was saved. |
| `ERR down` | The upload may or may not have been saved. Send it again. |
| `ERR busy` | The server has just started, and has no map yet. Ask again. |

A crew can have 10,000 measurements that close 1,000 loops. The mine can have 50 crews, with 50,000 and 5,000 between them. A mine that full is redrawn in about 2 s and 230 MB. The worst nonsense that we could fit in those quotas takes a minute or two and 3 GB. If that is over the limit in `STET_MEMORY`, the map stays `behind` until crews drop enough of it.

## How sure we are

The proofs cover each drawing and request that finishes. That a map does get drawn, that a valid upload is accepted and that replies get sent is only tested. So is putting the map's markers, legs and distances into lines. The numbers are those of the rules in NOTES.md.

1. **Entrances.**
   - Proved: each is drawn exactly where the site file says, whatever has been measured. No change to the stored data moves or removes one.
   - Checked at run time: the store checks that again at each change, and the server won't start with a site file that moves or leaves out one.
2. **Order.**
   - Proved: the same measurements give the same markers, margins, legs and warnings, in any order and with any repeats.
3. **Warnings.**
   - Proved: if their mapped distance and margins let a stretch be within the warning distance of another crew's, a `WARNING` names it and a stretch of that crew, and that one line is for both crews, whoever measured the two. Within the nearby distance, there's at least a `NEARBY`. The search reports no pair that its distance and margins don't put in range, and gives no crew a tunnel that isn't its own.
   - Proved: given a distance and two margins, `least` is no more than any distance that they allow.
   - Only tested: working out the distance, the margins and the crew in a marker's name, which the proofs take as given. So is that the closest stretch is the one named, that no third crew gets the line, and that a crew is warned about its own separate workings.
   - Only tested: that tunnels which are truly close get a warning, in simulated surveys of mines whose true shape is known. Nothing has been tried on real instruments.
4. **Errors.**
   - Proved: a measurement that's set aside stays on the map, keeps its markers' places and still warns.
   - Only tested: the fit, against a slow and plain version, and what's set aside, against simulated surveys. In those, once a single bad reading or misnamed marker is noticed, the margins cover it. The top of this page says which mistakes they may not cover.
5. **Unlocated measurements.**
   - Proved: the map has every measurement and no others. A marker has a place, and its legs are located, exactly when measurements connect it to an entrance.
6. **Catching up.**
   - Proved: a handheld that applies the lines chosen for its cursor shows the latest map for its crew, however many versions it has missed, and so does one that starts afresh. A reply has just those lines, and counts them. A cursor of another crew, or with another run's id, gets the whole map.
   - Proved: a reply says `current` exactly when its map was drawn from data at least as new as what was saved when the request was taken up. The store counts every change to the measurements for that, which is also checked at run time.
   - Only tested: that a handheld can split the reply back into subjects and details, and that each run has a new id, which is 8 random bytes.
7. **Uploads.**
   - Proved: an upload is made as the crew whose token was accepted on its connection, and can't add or drop another crew's measurements. All of it takes effect in one change to the store, which loses no other measurement, and the reply is `OK` only if that change succeeded.
   - Only tested: parsing its lines, checking tokens, quotas, and crews that upload at once. The proofs take Stet's store on trust, and it's tested that an upload is whole and kept through crashes and disk faults.
8. **Outvoted readings.**
   - Only tested: margins still cover where a crew measured its markers when other crews outvote the one leg that leads to them, in simulated surveys, and narrow again once it agrees or drops its reading.
9. **Copies.**
   - Proved: no two copies go into the fit, which decides the positions and what's set aside, and all copies have the same status.
   - Only tested: that the positions and margins are then what one of the copies gives alone, and that a difference of 0.01 makes a second reading count.

`behind` and `ERR busy` are tested with a drawing that's made slow, or made to fail. Really running out of memory was only tried by hand. It's tested that no token reaches the log or the disk.

test/largest.py runs a full mine through the built server, test/many_slips.py runs one with 200 misread legs, and slow/nonsense.py runs the worst cases.
