# Cooperative mine survey map

A TCP server that joins crews' tape, compass and slope measurements into one live map. It spreads small errors around loops, sets aside measurements that disagree badly, and warns both crews when their workings draw close.

It only knows the tunnels that have been measured and connected to an entrance, so the lack of a warning doesn't mean that the rock ahead is solid.

## Running it

    stet build
    export CREWS=condor:condor-0123456789ab,llama:llama-0123456789ab
    tmp/main --listen 127.0.0.1:7000 --site site.example.json --data data

`CREWS` has each crew's name and token. Make real tokens from 16 random bytes. Nothing is encrypted, so keep the server on the cooperative's own network. The site file gives the entrances, and the warning and nearby distances, all in metres.

Then, in another bash shell:

    send() { exec 3<> /dev/tcp/127.0.0.1/7000; printf '%s\n' "$@" >&3; timeout 1 cat <&3; }
    send 'HELLO condor-0123456789ab' 'UPLOAD 1' 'ADD adit condor/1 40 90 0'
    send 'HELLO llama-0123456789ab' 'UPLOAD 1' 'ADD rosario llama/1 50 270 0' SYNC

The second crew sees this, with another cursor. The two faces are 10 m apart on the map, and may really be as close as 3.68 m.

    OK llama
    OK 1 0
    MAP llama:3f9c0a6e5d41b728:3 full current 7
    WARNING condor adit condor/1 llama llama/1 rosario 3.68 10.00
    MARKER adit 0.00 0.00 4200.00 0.00
    MARKER condor/1 40.00 0.00 4200.00 2.81
    MARKER rosario 100.00 0.00 4200.00 0.00
    MARKER llama/1 50.00 0.00 4200.00 3.51
    LEG condor adit condor/1 40.00 90.00 0.00 used
    LEG llama rosario llama/1 50.00 270.00 0.00 used

## The protocol

Requests and replies are lines of words. A request's line can have 256 bytes.

| Request | Reply |
|-|-|
| `HELLO token`, which comes first | `OK crew` |
| `UPLOAD n`, and then n lines, up to 1,000 | `OK added dropped`, once all of it is on disk |
| `SYNC` or `SYNC cursor` | An update |
| `WAIT cursor` | An update, once the map changes, 30 s pass or another request arrives |

### Uploads

    ADD from to length bearing slope
    DROP from to length bearing slope

A marker is an entrance, or `crew/name`. Any crew can tie its work to another's marker by naming it. A name is 1 to 24 of `a-z`, `0-9`, `-` and `.`. A length is over 0 and up to 200 m. A bearing is 0 to 360° clockwise from the site file's north, so a handheld has to correct for magnetic declination. A slope is -90 to 90° up from level. Numbers have at most two decimal places.

A measurement has no id but its crew and contents, so it's safe to repeat an upload that got no reply. To correct one of your own, drop it and add the right one in the same upload.

### Updates

An update is `MAP cursor scope freshness n` and then n lines. Apply all of them before showing any, and send that cursor next time.

- The scope is `changes`, or `full` if the handheld should first forget what it has, as after the server restarts.
- The freshness is `current` if the map includes every upload that was confirmed before the request. It's `behind` if that took over 10 s to draw. **Show that to the user,** and ask again.

Each line is a subject and a detail, which replaces the subject's earlier one. The detail `gone` removes the subject.

| Subject | Detail |
|-|-|
| `WARNING crew from to crew from to` | `least mapped` |
| `NEARBY crew from to crew from to` | `least mapped` |
| `MARKER name` | `east north up margin`, or `unlocated` |
| `LEG crew from to length bearing slope` | `used`, `unlocated`, or `set-aside` and the metres that it's out by |

A marker may be anywhere within its margin. `mapped` is the distance on the map between two stretches of tunnel, and `least` is that less both stretches' margins. It's `least` that is compared with the warning and nearby distances. Those two kinds of line go only to the crews that they name.

### Errors

| Reply | Meaning |
|-|-|
| `ERR denied` | There was no valid `HELLO`. The connection closes. |
| `ERR unknown` | That's not a request, or the line is too long. The connection closes. |
| `ERR bad n` | Line n of the upload is malformed or out of range. Nothing was saved. |
| `ERR marker n` | Line n names an entrance or a crew that doesn't exist. Nothing was saved. |
| `ERR full` | The upload is over a quota. Nothing was saved. |
| `ERR down` | The upload may or may not have been saved. Send it again. |
| `ERR busy` | The server has just started, and has no map yet. Ask again. |

A crew can have 10,000 measurements that close 1,000 loops. The mine can have 50 crews, with 50,000 and 5,000 between them. A mine that full is redrawn in about 2 s and 200 MB. The worst nonsense that we could fit in those quotas takes a minute or two and 3 GB. If that is over the limit in `STET_MEMORY`, the map stays `behind` until crews drop enough of it.

## How sure we are

**Proved,** for every drawing of the map that finishes:
- Each entrance is exactly where the site file says, whatever has been measured.
- The same measurements give the same markers, margins and set-aside legs in any order.
- Given two stretches' mapped distance and margins, they rate a warning exactly when those let them be within the warning distance, and `least` is no more than any distance that they allow. Finding the stretches, and working out their distance and margins, is only tested.
- Each version of the feed behind `SYNC` holds just the facts that it was given. Whatever has changed is marked with that version or a later one, or else older cursors are no longer covered. Reading cursors and writing updates from those marks is only tested.

**Checked at run time:** no change to the stored data moves or removes an entrance, and the server won't start with a site file that does.

**Only tested:**
- The fit and the search for close workings, against slow and plain versions, and what's unlocated.
- Margins and setting aside, against simulated surveys of mines whose true shape is known. They haven't been tried on real instruments.
- That both crews get the same warning, that repeats change nothing, and that a handheld which catches up shows the same as a new one.
- Signing in, quotas, crews that upload at once, and that an upload is whole and kept through crashes and disk faults.

test/largest.py runs a full mine through the built server, and slow/nonsense.py runs the worst cases. Running out of memory and `ERR busy` were only tried by hand.
