// These tests run the real main on a simulated network, disk and clock.
import sim
import tasks
import server/scenarios {
  checkpoint, close, count_writes_containing, power_loss, run_command, send_sigterm, set_disk_fault,
  start, write_bytes, write_file, wait,
}
import ./compass { Checks, Compass, CompassCheck }
import ./feed { Feed }
import ./live { Drafter, HelperThread }
import ./measurement { Measurement }
import ./facts
import ./samples

with scenarios

// ## The server

const three_crews: List<Text> = ["condor", "llama", "puma"]
const example_site = embed "../site.example.json"

// Every scene begins here or at `with_two_faces`. The mine is empty, and each crew has signed in on
// a connection that's named after it.
pub fn with_three_crews(scene: fn(), site: [u8] = example_site) {
  scenarios.run(
    main,
    settings: ["--listen", "127.0.0.1:8090", "--site", "site.json", crews_setting(three_crews)],
    files: [("site.json", site)],
    () => {
      for crew in three_crews { sign_in(crew) }
      scene()
    },
  )
}

// Condor's and llama's faces are 10 m apart, so they have `their_warning`.
pub fn with_two_faces(scene: fn()) {
  with_three_crews(() => {
    add("condor", [from_adit])
    add("llama", [from_rosario])
    scene()
  })
}

fn crews_setting(crews: [Text]) -> Text {
  "CREWS=" + crews.map(crew => "{crew}:{crew}-0123456789ab").join(",")
}

// Starts the server once it has stopped, and signs the crews in again.
fn start_again(crews: [Text] = three_crews) {
  start([crews_setting(crews)])
  for crew in crews {
    close(crew)
    sign_in(crew)
  }
}

pub fn restart_after_power_loss() {
  power_loss()
  start_again()
}

pub fn restart_with_crews(crews: [Text]) {
  send_sigterm()
  start_again(crews)
}

pub fn restart_with_site(site: [u8]) {
  send_sigterm()
  write_file("site.json", site)
  start_again()
}

// Stops the server, and expects that it won't start with these settings. Returns why.
pub fn refusal_to_start(site: [u8] = example_site, variables: Str = "", flags: Str = "") -> Text {
  if scenarios.program_is_running() { send_sigterm() }
  write_file("site.json", site)
  result = run_command("{variables} --listen 127.0.0.1:8090 --site site.json {flags}")
  expect result.exit_code == 2
  result.stderr
}

// ## Site files

pub fn site_with(from: Str, to: Str, site: [u8] = example_site) -> List<u8> {
  expect site.contains(from)
  site.replace(from, to)
}

pub fn site_with_tolerance(tolerance: Str, site: [u8] = example_site) -> List<u8> {
  site_with(`"entrances"`, "\"compass_tolerance\": {tolerance}, \"entrances\"", site)
}

// It's usually 100 m east of the adit.
pub fn site_with_rosario_at(east: Str) -> List<u8> { site_with(`"east": 100`, "\"east\": {east}") }

// ## Requests

pub const first_leg = "ADD adit condor/1 10 90 0"
pub const second_leg = "ADD condor/1 condor/2 10 0 0"

pub const from_adit = "ADD adit condor/1 40 90 0"
pub const from_rosario = "ADD rosario llama/1 50 270 0"
pub const their_warning = "WARNING condor adit condor/1 llama llama/1 rosario"

// Sends text on the named connection, which stays open. Returns the reply, which is empty if there
// wasn't one in time. With no text, it just listens.
pub fn send(connection: Str, text: Str, timeout: Duration = 20s) -> Text {
  write_bytes(connection, text, timeout).bytes().utf8_lossy()
}

// A connection's name begins with its crew's, as in "condor" or "condor again".
pub fn sign_in(connection: Str) {
  (crew, _) = connection.cut(' ')
  expect send(connection, "HELLO {crew}-0123456789ab\n") == "OK {crew}\n"
}

// Returns the reply's one line.
pub fn upload(connection: Str, lines: [Text]) -> Text {
  send(connection, "UPLOAD {lines.size}\n{lines.join("\n")}\n").trim_end()
}

// Uploads lines that should each add something.
pub fn add(crew: Str, lines: [Text]) { expect upload(crew, lines) == "OK {lines.size} 0" }

pub data Update { cursor: Text, kind: Text, lines: List<Text> }

pub fn Update.expect_to_be(self, kind: Str, lines: [Text]) {
  expect @kind == kind and @lines == lines
}

fn parse_update(reply: Str) -> Update {
  lines = reply.lines().map(line => Text(line))
  ["MAP", cursor, scope, freshness, count] = lines[0].words().list() else panic("it's {reply}")
  expect count.to_int() == lines.size - 1
  Update { cursor, kind: "{scope} {freshness}", lines: copy lines[1..] }
}

pub fn sync(connection: Str, cursor: Str = "") -> Update {
  parse_update(send(connection, "SYNC {cursor}\n"))
}

fn warnings(connection: Str, cursor: Str = "") -> Update {
  parse_update(send(connection, "WARNINGS {cursor}\n"))
}

// ## Reading the map

// What the map now says about a subject, such as "MARKER condor/1".
pub fn detail(subject: Str) -> Text {
  lines = sync("condor").lines
  line = lines.first_where(it => it.starts_with("{subject} ")) else panic("there's no {subject}")
  line.trim_prefix("{subject} ")
}

// Whether the marker is drawn within its margin of this place, at the entrances' height.
fn covers(marker: Str, east: F64, north: F64) -> Bool {
  numbers = detail("MARKER {marker}").words().map(it => it.to_float() else panic("unlocated"))
  (numbers[0] - east).hypot(numbers[1] - north).hypot(numbers[2] - 4200.0) <= numbers[3]
}

fn set_aside_lines() -> List<Text> {
  sync("condor").lines.filter(line => line.contains(" set-aside "))
}

fn compass_lines(crew: Str) -> List<Text> {
  sync(crew).lines.filter(line => line.starts_with("COMPASS"))
}

fn is_approach(line: Str) -> Bool { line.starts_with("WARNING ") or line.starts_with("NEARBY ") }

// It also expects SYNC and WARNINGS to agree on them.
fn approach_lines(crew: Str) -> List<Text> {
  lines = sync(crew).lines.filter(line => is_approach(line))
  expect warnings(crew).lines == lines
  lines
}

// Condor and llama are told of just these approaches, and puma of none.
pub fn expect_approaches(lines: [Text]) {
  expect approach_lines("condor") == lines
  expect approach_lines("llama") == lines
  expect approach_lines("puma") == []
}

// Whether both crews get the same warning about each other.
fn are_warned(crew: Str, other: Str) -> Bool {
  others_lines = approach_lines(other)
  approach_lines(crew).any(line => line.starts_with("WARNING ") and others_lines.has(line))
}

// ## Catching up

test "a handheld gets the whole map, and then just the markers that have moved" {
  with_three_crews(() => {
    expect upload("condor", [from_adit, "ADD condor/7 condor/8 5 0 0"]) == "OK 2 0"
    first = sync("condor")
    expect first.kind == "full current"
    expect first.lines == [
      "MARKER adit 0.00 0.00 4200.00 0.00",
      "MARKER condor/1 40.00 0.00 4200.00 2.81",
      "MARKER condor/7 unlocated",
      "MARKER condor/8 unlocated",
      "MARKER rosario 100.00 0.00 4200.00 0.00",
      "LEG condor adit condor/1 40.00 90.00 0.00 used",
      "LEG condor condor/7 condor/8 5.00 0.00 0.00 unlocated",
    ]

    expect upload("condor", ["ADD condor/1 rosario 61.3 90 0"]) == "OK 1 0"
    second = sync("condor", first.cursor)
    expect second.kind == "changes current"
    expect second.lines == [
      "MARKER condor/1 39.61 0.00 4200.00 2.36",
      "LEG condor condor/1 rosario 61.30 90.00 0.00 used",
    ]
    expect sync("condor", second.cursor) == Update { ..second, lines: [] }
  })
}

test "both crews get the same warning, and are told when it ends" {
  with_two_faces(() => {
    (condor, llama, puma) = (sync("condor"), sync("llama"), sync("puma"))
    expect condor.lines[0] == "{their_warning} 3.68 10.00"
    expect llama.lines == condor.lines and puma.lines == condor.lines[1..]
    expect sync("llama", puma.cursor) == llama

    expect upload("llama", ["DROP rosario llama/1 50 270 0", "ADD rosario llama/1 5 270 0"])
      == "OK 1 1"
    expect sync("condor", condor.cursor).lines.has("{their_warning} gone")
    expect sync("llama", llama.cursor).lines.has("{their_warning} gone")
  })
}

test "after a restart the map is the same, and is sent afresh" {
  with_three_crews(() => {
    add("condor", [from_adit])
    before = sync("condor")
    restart_after_power_loss()
    expect upload("condor", [from_adit]) == "OK 0 0"
    after = sync("condor", before.cursor)
    expect after.kind == "full current" and after.lines == before.lines
  })
}

test "crews that upload at once each see their own work, and end up with the same map" {
  with_three_crews(() => {
    work = [("condor", from_adit), ("llama", from_rosario)]
    updates = simulate(only: [], () => tasks.map(work, ((crew, line)) => {
      expect upload(crew, [line]) == "OK 1 0"
      update = sync(crew)
      expect update.kind == "full current" and update.lines.any(it => it.starts_with("LEG {crew}"))
      update.lines + sync(crew, update.cursor).lines
    }))

    expect updates.any(lines => lines.has("{their_warning} 3.68 10.00"))
    expect sync("condor").lines == sync("llama").lines
    expect sync("condor").lines[0] == "{their_warning} 3.68 10.00"
  })
}

// ## Whose tunnel it is

test "a crew is warned about its tunnel, though another crew measured it" {
  with_three_crews(() => {
    surveyor = each("puma", "llama")
    add(surveyor, [from_adit])
    add("llama", [from_rosario])
    expect_approaches(["{their_warning} 3.68 10.00"])

    expect sync("condor").lines.has("LEG {surveyor} adit condor/1 40.00 90.00 0.00 used")
    expect upload("condor", ["DROP adit condor/1 40 90 0"]) == "OK 0 0"
    expect upload(surveyor, ["DROP adit condor/1 40 90 0"]) == "OK 0 1"
    expect_approaches([])
  })
}

test "two crews are warned if a third measured both tunnels from one entrance" {
  with_three_crews(() => {
    add("puma", [from_adit, "ADD adit llama/1 40 95 0"])
    expect_approaches(["WARNING condor adit condor/1 llama adit llama/1 0.00 0.00"])
  })
}

const tie = "ADD condor/1 llama/1 20 0 0"
const tie_warning = "WARNING condor adit condor/1 llama condor/1 llama/1 0.00 0.00"

test "a tie with one of its uploader's markers is that crew's alone" {
  with_three_crews(() => {
    add("condor", [from_adit])
    add("llama", [tie])
    expect_approaches([tie_warning])
  })
}

test "a tie that a third crew measured is a stretch of both crews that it names" {
  with_three_crews(() => {
    add("condor", [from_adit])
    add("puma", [tie])
    expect_approaches([
      tie_warning,
      "WARNING condor condor/1 llama/1 llama condor/1 llama/1 0.00 0.00",
    ])
  })
}

test "a crew may drop a tunnel that another's depends on, which ends their warnings" {
  with_three_crews(() => {
    add("condor", [from_adit])
    add("llama", [tie])
    expect upload("condor", ["DROP adit condor/1 40 90 0"]) == "OK 0 1"
    expect sync("llama").lines.has("MARKER llama/1 unlocated")
    expect_approaches([])
  })
}

// ## Outvoted readings

test "a crew that others outvote stays warned, until it agrees or drops its reading" {
  with_three_crews(() => {
    add("condor", [from_adit])
    add("llama", [from_rosario, "ADD adit condor/1 40 270 0", "ADD adit condor/1 40.02 270 0"])
    expect detail("LEG condor adit condor/1 40.00 90.00 0.00") == "set-aside 80.01"
    expect detail("MARKER condor/1") == "-40.01 0.00 4200.00 85.43"
    expect_approaches(["{their_warning} 0.00 50.00"])

    (condor, llama) = (sync("condor"), sync("llama"))
    (line, reply, margin) = each(
      ("ADD adit condor/1 40.01 270 0", "OK 1 0", "1.63"),
      ("DROP adit condor/1 40 90 0", "OK 0 1", "2.00"),
    )
    expect upload("condor", [line]) == reply
    expect detail("MARKER condor/1") == "-40.01 0.00 4200.00 {margin}"
    expect sync("condor", condor.cursor).lines.has("{their_warning} gone")
    expect sync("llama", llama.cursor).lines.has("{their_warning} gone")
    expect_approaches([])
  })
}

test "an outvoted reading of another crew's leg widens no margin" {
  with_three_crews(() => {
    add("condor", [from_adit, "ADD adit condor/1 40.02 90 0"])
    add("llama", [from_rosario, "ADD adit condor/1 40 270 0"])
    expect detail("LEG llama adit condor/1 40.00 270.00 0.00") == "set-aside 80.01"
    expect detail("MARKER condor/1") == "40.01 0.00 4200.00 2.00"
    expect_approaches(["{their_warning} 4.48 9.99"])
  })
}

test "my reading protects another crew's leg, for as long as my tunnel hangs from it" {
  with_three_crews(() => {
    add("condor", ["ADD adit puma/1 35 90 0", "ADD puma/1 condor/1 5 90 0"])
    add("llama", [from_rosario])
    add("puma", ["ADD adit puma/1 3.5 90 0", "ADD adit puma/1 3.51 90 0"])
    expect detail("LEG condor adit puma/1 35.00 90.00 0.00").starts_with("set-aside ")
    expect covers("condor/1", 40.0, 0.0)
    expect are_warned("condor", "llama")

    before = sync("llama")
    warning = "WARNING condor condor/1 puma/1 llama llama/1 rosario"
    if each(false, true) {
      expect upload("condor", ["DROP adit puma/1 35 90 0"]) == "OK 0 1"
      expect detail("MARKER condor/1").ends_with(" 0.48")
      expect sync("llama", before.cursor).lines.has("{warning} gone")
    } else {
      expect upload("condor", ["DROP puma/1 condor/1 5 90 0"]) == "OK 0 1"
      expect detail("MARKER puma/1").ends_with(" 0.24")
    }
  })
}

// ## Mistakes that are noticed

test "measuring from both ends catches a misread tape, and a third reading settles it" {
  with_three_crews(() => {
    add("llama", ["ADD rosario llama/1 5 0 0"])
    add("condor", ["ADD adit condor/1 90.5 90 0", "ADD condor/1 adit 80.5 270 0"])
    expect set_aside_lines() is [line] and line.ends_with(" set-aside 10.00")
    expect covers("condor/1", 90.5, 0.0) and covers("condor/1", 80.5, 0.0)
    expect are_warned("condor", "llama")

    add("condor", ["ADD adit condor/1 90.4 90 0"])
    expect set_aside_lines() == ["LEG condor condor/1 adit 80.50 270.00 0.00 set-aside 9.95"]
    expect detail("MARKER condor/1") == "90.45 0.00 4200.00 4.48"
  })
}

test "of two lengths that nothing tells apart, the owner's stays, or else the longer" {
  with_three_crews(() => {
    (surveyor, set_aside, place) = each(
      ("condor", "condor condor/1 adit 80.50 270.00", "90.50 0.00 4200.00 24.80"),
      ("puma", "puma adit condor/1 90.50 90.00", "80.50 0.00 4200.00 24.10"),
    )
    add(surveyor, ["ADD adit condor/1 90.5 90 0"])
    add("condor", ["ADD condor/1 adit 80.5 270 0"])
    expect set_aside_lines() == ["LEG {set_aside} 0.00 set-aside 10.00"]
    expect detail("MARKER condor/1") == place
  })
}

fn margins(markers: [Str]) -> Text {
  markers.map(it => Text(detail("MARKER {it}").words().last() else panic("it's empty"))).join(" ")
}

test "a slip on a branch's first leg widens the shared tunnel beyond it, until it's outvoted" {
  with_three_crews(() => {
    add("puma", ["ADD adit puma/1 20 0 0", "ADD puma/1 puma/2 20 0 0", "ADD puma/2 puma/3 20 0 0"])
    add("condor", ["ADD puma/2 condor/1 10 90 0", "ADD condor/1 puma/2 20 270 0"])
    expect margins(["puma/1", "puma/2", "puma/3"]) == "1.43 13.60 14.04"

    add("condor", ["ADD puma/2 condor/1 10.02 90 0"])
    expect margins(["puma/1", "puma/2", "puma/3"]) == "1.43 2.01 2.46"
    expect detail("MARKER condor/1") == "10.01 40.00 4200.00 2.07"
  })
}

test "two lengths of a leg may differ by 0.50 m, and no more" {
  with_three_crews(() => {
    add("condor", ["ADD adit condor/1 90.5 90 0", "ADD condor/1 adit 90 270 0"])
    expect set_aside_lines() == []
    expect detail("MARKER condor/1") == "90.25 0.00 4200.00 4.47"

    correction: List<Text> = ["DROP condor/1 adit 90 270 0", "ADD condor/1 adit 89.99 270 0"]
    expect upload("condor", correction) == "OK 1 1"
    expect set_aside_lines() is [line] and line.ends_with(" set-aside 0.51")
  })
}

test "another crew's many shorter readings don't leave my marker outside its margin" {
  with_three_crews(() => {
    add("condor", [from_adit])
    shorter = List.filled_by(20, i => "ADD adit condor/1 36.{80 + i} 90 0")
    add("puma", shorter)
    expect set_aside_lines() is [line] and line.starts_with("LEG condor ")
    expect covers("condor/1", 40.0, 0.0)
  })
}

// A square of 20 m from the adit, whose far corner is really at (-20, -20).
fn square(corner: Str) -> List<Text> {
  [
    "ADD adit puma/10 20 180 0",
    "ADD puma/10 {corner} 20 270 0",
    "ADD {corner} puma/12 20 0 0",
    "ADD puma/12 adit 20 90 0",
  ]
}

fn add_misnamed_square(surveyor: Str) {
  add("condor", ["ADD adit condor/1 20 90 0", "ADD condor/1 condor/2 20 90 0"])
  add("llama", [from_rosario])
  add(surveyor, square("condor/1"))
}

test "a loop with a misnamed marker doesn't end the warning of that marker's tunnel" {
  with_three_crews(() => {
    add_misnamed_square(each("puma", "condor"))
    if each(false, true) { add("condor", ["ADD condor/1 adit 20.02 270.3 0"]) }
    expect covers("condor/1", 20.0, 0.0) and covers("condor/1", -20.0, -20.0)
    expect covers("condor/2", 40.0, 0.0)
    expect are_warned("condor", "llama")
    expect detail("MARKER llama/1") == "50.00 0.00 4200.00 3.51"
  })
}

test "once the marker is renamed, its margins are narrow again" {
  with_three_crews(() => {
    add_misnamed_square("puma")
    drops = square("condor/1")[1..3].map(line => line.replace("ADD", "DROP"))
    expect upload("puma", drops) == "OK 0 2"
    add("puma", square("puma/11")[1..3])
    expect set_aside_lines() == []
    expect detail("MARKER condor/2") == "40.00 0.00 4200.00 2.01"
    warning = "WARNING condor condor/1 condor/2 llama llama/1 rosario 4.48 10.00"
    expect approach_lines("condor").has(warning) and approach_lines("llama").has(warning)
  })
}

test "using a marker's name again doesn't hide the face beyond it" {
  with_three_crews(() => {
    add("condor", [
      "ADD adit condor/1 20 90 0",
      "ADD condor/1 condor/2 20 0 0",
      "ADD condor/2 adit 28.28 225 0",
      "ADD condor/1 condor/2 40 90 0",
      "ADD condor/2 condor/4 2 90 0",
    ])
    add("llama", ["ADD rosario llama/1 35 270 0"])
    expect covers("condor/2", 20.0, 20.0) and covers("condor/2", 60.0, 0.0)
    expect covers("condor/4", 62.0, 0.0)
    expect are_warned("condor", "llama")
  })
}

// README.md lists the first half of this as a limit.
test "a name that's used again from one marker is taken for a slip, until both legs are repeated" {
  with_three_crews(() => {
    add("condor", [
      "ADD adit condor/1 20 90 0",
      "ADD condor/1 condor/2 20 0 0",
      "ADD condor/2 condor/1 20.02 180 0",
      "ADD condor/1 condor/2 40 90 0",
    ])
    expect set_aside_lines() == ["LEG condor condor/1 condor/2 40.00 90.00 0.00 set-aside 44.73"]
    expect detail("MARKER condor/2") == "20.00 20.01 4200.00 1.74"

    add("condor", ["ADD condor/2 condor/1 40.02 270 0"])
    expect detail("LEG condor condor/2 condor/1 40.02 270.00 0.00") == "set-aside 44.74"
    expect detail("MARKER condor/2") == "20.00 20.01 4200.00 49.46"
  })
}

// ## Copies

test "a slip that's uploaded again backward doesn't outvote the right reading" {
  with_three_crews(() => {
    add("llama", [from_rosario])
    add("condor", [from_adit, "ADD adit condor/1 40 270 0"])
    expect detail("MARKER condor/1").ends_with(" 86.77")
    expect detail(their_warning).starts_with("0.00 ")
    expect_approaches(["{their_warning} {detail(their_warning)}"])

    (cursor, status) = (sync("condor").cursor, detail("LEG condor adit condor/1 40.00 270.00 0.00"))
    add("condor", ["ADD condor/1 adit 40 90 0"])
    expect sync("condor", cursor).lines == ["LEG condor condor/1 adit 40.00 90.00 0.00 {status}"]
  })
}

test "copies narrow no margin, but each is saved, listed and dropped by itself" {
  with_three_crews(() => {
    add("condor", [from_adit])
    add("condor", ["ADD condor/1 adit 40 270 0"])
    add("llama", [from_adit])
    expect detail("MARKER condor/1") == "40.00 0.00 4200.00 2.81"
    expect_approaches([])
    before = sync("condor")
    expect before.lines.filter(line => line.starts_with("LEG")) == [
      "LEG condor adit condor/1 40.00 90.00 0.00 used",
      "LEG condor condor/1 adit 40.00 270.00 0.00 used",
      "LEG llama adit condor/1 40.00 90.00 0.00 used",
    ]

    drops: List<Text> = ["DROP adit condor/1 40 90 0", "DROP condor/1 adit 40 270 0"]
    expect upload("condor", drops) == "OK 0 2"
    expect sync("condor", before.cursor).lines == [
      "LEG condor adit condor/1 40.00 90.00 0.00 gone",
      "LEG condor condor/1 adit 40.00 270.00 0.00 gone",
    ]
  })
}

test "360° copies 0°, and any bearing copies a reading that's straight up or down" {
  with_three_crews(() => {
    add("condor", [
      "ADD adit condor/n 40 0 0",
      "ADD adit condor/n 40 360 0",
      "ADD adit condor/w 40 0 -90",
      "ADD condor/w adit 40 123 90",
    ])
    expect detail("MARKER condor/n") == "0.00 40.00 4200.00 2.81"
    expect detail("MARKER condor/w") == "0.00 0.00 4160.00 2.81"
    expect_approaches([])
  })
}

// ## Checking compasses

test "every crew sees a check, and only its own crew can change it" {
  with_three_crews(() => {
    add("condor", ["CHECK main -9 0.5"])
    expect upload("condor", ["CHECK main -9.00 0.50"]) == "OK 0 0"
    expect upload("llama", ["UNCHECK main"]) == "OK 0 0"
    add("llama", ["CHECK main 1 2"])
    expect compass_lines("puma")
      == ["COMPASS condor main -9.00 0.50", "COMPASS llama main 1.00 2.00"]

    cursor = sync("puma").cursor
    add("llama", ["CHECK main 1 3"])
    expect upload("condor", ["UNCHECK main"]) == "OK 0 1"
    expect sync("puma", cursor).lines
      == ["COMPASS llama main 1.00 3.00", "COMPASS condor main gone"]
  })
}

test "the checks in an upload apply in order" {
  with_three_crews(() => {
    lines: List<Text> = ["UNCHECK a", "CHECK a 1 1", "CHECK a 2 2", "CHECK b 3 3", "UNCHECK b"]
    expect upload("condor", lines) == "OK 3 1"
    expect compass_lines("condor") == ["COMPASS condor a 2.00 2.00"]
  })
}

test "a malformed line about a compass is refused" {
  with_three_crews(() => {
    for line in [
      "CHECK b 180.01 1",
      "CHECK b 0 10.01",
      "CHECK b 0 -1",
      "CHECK b 0",
      "CHECK llama/b 0 1",
      "UNCHECK",
      "ADD adit condor/1 40 90@ 0",
    ] {
      expect upload("condor", [line]) == "ERR bad 1"
      expect upload("condor", ["CHECK a 0 0", line]) == "ERR bad 2"
    }

    expect compass_lines("condor") == []
  })
}

const eight_checks = List<Text>.filled_by(8, i => "CHECK c{i + 1} -180 10")

test "each crew may have 8 checks when its upload ends" {
  with_three_crews(() => {
    for crew in ["condor", "llama"] { add(crew, eight_checks) }
    expect upload("condor", [from_adit, "CHECK main 0 1"]) == "ERR full"
    expect not sync("condor").lines.any(line => line.starts_with("LEG"))
    expect upload("condor", ["CHECK main 0 1", "UNCHECK c8"]) == "OK 1 1"
  })
}

test "when several handhelds race for a crew's last check, one gets it" {
  with_three_crews(() => {
    add("condor", eight_checks[..7])
    replies = simulate(only: [], () => tasks.map_index(3, i => {
      send("handheld-{i}", "HELLO condor-0123456789ab\nUPLOAD 1\nCHECK new{i} 0 1\n")
    }))

    expect replies.sorted()
      == ["OK condor\nERR full\n", "OK condor\nERR full\n", "OK condor\nOK 1 0\n"]
    expect compass_lines("llama").size == 8
  })
}

test "whatever fails, a check is saved with the rest of its upload, and a confirmed one is kept" {
  with_three_crews(() => {
    reply = simulate(() => upload("condor", [first_leg, "CHECK main 1 2"]))

    sign_in("condor again")
    again = upload("condor again", [first_leg, "CHECK main 1 2"])
    expect again == "OK 0 0" or (again == "OK 2 0" and reply != "OK 2 0")
  })
}

// ## Corrections

test "a check corrects the bearings that were uploaded before it, until it's removed" {
  with_three_crews(() => {
    add("llama", [from_rosario])
    add("condor", ["ADD adit condor/1 40 99 0"])
    expect detail("MARKER condor/1") == "39.51 -6.26 4200.00 2.81"
    expect_approaches(["{their_warning} 5.90 12.22"])

    crew = each("condor", "llama")
    first = sync(crew)
    add("condor", ["CHECK main -9 0"])
    expect sync(crew, first.cursor).lines == [
      "{their_warning} 3.68 10.00",
      "MARKER condor/1 40.00 0.00 4200.00 2.81",
      "COMPASS condor main -9.00 0.00",
    ]

    before_restart = sync(crew)
    expect upload("condor", ["CHECK main -9 0"]) == "OK 0 0"
    restart_after_power_loss()
    second = sync(crew)
    expect second.lines == before_restart.lines

    expect upload("llama", ["UNCHECK main"]) == "OK 0 0"
    expect upload("condor", ["UNCHECK main"]) == "OK 0 1"
    expect sync(crew, second.cursor).lines == [
      "{their_warning} 5.90 12.22",
      "MARKER condor/1 39.51 -6.26 4200.00 2.81",
      "COMPASS condor main gone",
    ]
    expect sync(crew).lines == first.lines
  })
}

// ## Named compasses

test "a named compass needs its own crew's check, for as long as a measurement names it" {
  with_three_crews(() => {
    add("llama", ["CHECK b 0 0"])
    expect upload("condor", ["ADD adit condor/1 40 90@b 0"]) == "ERR compass"
    add("condor", ["ADD adit condor/1 40 90@b 0", "CHECK b 0 0"])
    expect detail("LEG condor adit condor/1 40.00 90.00@b 0.00") == "used"
    expect upload("condor", ["DROP adit condor/1 40 90 0"]) == "OK 0 0"
    expect upload("condor", ["UNCHECK b"]) == "ERR compass"
    expect upload("llama", ["UNCHECK b"]) == "OK 0 1"

    expect upload("condor", ["UNCHECK b", "DROP adit condor/1 40 90@b 0"]) == "OK 0 2"
    expect upload("condor", ["UNCHECK b", "DROP adit condor/1 40 90@b 0"]) == "OK 0 0"
  })
}

test "an unchecked compass is judged before the quotas, and saves nothing" {
  with_three_crews(() => {
    add("condor", eight_checks)
    before = sync("condor")
    expect upload("condor", [first_leg, "CHECK c9 0 0", "ADD adit condor/2 5 0@b 0"])
      == "ERR compass"
    expect sync("condor") == before
    add("condor", [first_leg])
  })
}

// ## Steady errors

test "an unchecked main has the site's tolerance, and a checked one has its own" {
  with_three_crews(() => {
    restart_with_site(site_with_tolerance("2"))
    add("condor", [from_adit])
    add("llama", [from_rosario])
    expect detail("MARKER condor/1") == "40.00 0.00 4200.00 4.21"
    expect detail("MARKER llama/1") == "50.00 0.00 4200.00 5.26"
    expect_approaches(["{their_warning} 0.53 10.00"])
    expect compass_lines("condor") == []

    add("condor", ["CHECK main 0 0.5"])
    expect detail("MARKER condor/1") == "40.00 0.00 4200.00 3.16"
    expect detail("MARKER llama/1") == "50.00 0.00 4200.00 5.26"
    expect_approaches(["{their_warning} 1.58 10.00"])
  })
}

test "the allowances for two compasses add up, and a shaft needs none" {
  with_three_crews(() => {
    restart_with_site(site_with_tolerance("2"))
    add("condor", [from_adit, "ADD condor/1 condor/2 30 0 0", "ADD adit condor/w 40 0 -90"])
    expect detail("MARKER condor/2") == "40.00 30.00 4200.00 5.26"
    expect detail("MARKER condor/w") == "0.00 0.00 4160.00 2.81"

    expect upload("condor", [
      "DROP condor/1 condor/2 30 0@main 0",
      "ADD condor/1 condor/2 30 355@b 0",
      "CHECK b 5 2",
    ]) == "OK 2 1"
    expect detail("MARKER condor/2") == "40.00 30.00 4200.00 5.96"
    expect detail("LEG condor condor/1 condor/2 30.00 355.00@b 0.00") == "used"
  })
}

test "a tie shares out both crews' steady errors, and the entrances get none" {
  with_three_crews(() => {
    restart_with_site(site_with_tolerance("2"))
    add("condor", [from_adit])
    add("llama", [from_rosario, "ADD llama/1 condor/1 10 270 0"])
    expect detail("MARKER condor/1") == "40.00 0.00 4200.00 3.88"
    expect detail("MARKER llama/1") == "50.00 0.00 4200.00 3.57"
    expect detail("MARKER adit") == "0.00 0.00 4200.00 0.00"
    expect detail("MARKER rosario") == "100.00 0.00 4200.00 0.00"
  })
}

fn add_long_tunnel(crew: Str, start: Str, bearing: Int, legs: Size = 50, length: Int = 10) {
  lines = List<Text>.filled_by(legs, i => {
    from: Text = if i == 0 { start } else { "{crew}/{i}" }
    "ADD {from} {crew}/{i + 1} {length} {bearing} 0"
  })

  add(crew, lines)
}

test "faces 5 m apart and 500 m in get a warning, once the site allows for their compasses" {
  far_apart = site_with_rosario_at("1005")
  with_three_crews(site: far_apart, scene: () => {
    add_long_tunnel("condor", "adit", 93)
    add_long_tunnel("llama", "rosario", 273)
    expect detail("MARKER condor/50") == "499.31 -26.17 4200.00 5.15"
    expect_approaches([])

    restart_with_site(site_with_tolerance("3", far_apart))
    expect detail("MARKER condor/50") == "499.31 -26.17 4200.00 31.33"
    warning = "WARNING condor condor/49 condor/50 llama llama/49 llama/50 0.00 52.73"
    expect sync("condor").lines.has(warning) and sync("llama").lines.has(warning)
  })
}

test "margins cover a slip that's noticed, though the compasses' errors hide part of it" {
  with_three_crews(() => {
    restart_with_site(site_with_tolerance("2"))
    add("condor", ["ADD adit condor/0 40 272 0", "ADD condor/25 llama/25 60 92 0"])
    add_long_tunnel("condor", "condor/0", 2, legs: 25, length: 20)
    add_long_tunnel("llama", "rosario", 358, legs: 25, length: 20)
    add("puma", ["CHECK main 0 0", "ADD rosario puma/1 80 0 0", "ADD puma/1 puma/2 55 270 0"])
    expect covers("condor/0", 40.0, 0.0) and covers("condor/4", 40.0, 80.0)
    expect are_warned("condor", "puma")
  })
}

test "a check can bring back a reading, and make or unmake a copy" {
  with_three_crews(() => {
    add("condor", [from_adit])
    add("llama", ["CHECK b 0 0", "ADD condor/1 adit 40 250@b 0"])
    backsight = "LEG llama condor/1 adit 40.00 250.00@b 0.00"
    expect detail(backsight) == "set-aside 13.89"
    expect detail("MARKER condor/1") == "40.00 0.00 4200.00 20.67"

    // A reading that's set aside moves nothing. But it may be right, apart from its compass's
    // error.
    add("llama", ["CHECK b 0 10"])
    expect detail("MARKER condor/1") == "40.00 0.00 4200.00 27.64"
    expect covers("condor/1", 34.64, 20.0)

    add("llama", ["CHECK b 20 3"])
    expect detail(backsight) == "used"
    expect detail("LEG condor adit condor/1 40.00 90.00 0.00") == "used"
    expect detail("MARKER condor/1") == "40.00 0.00 4200.00 4.91"

    add("llama", ["CHECK b 20.01 3"])
    expect detail("MARKER condor/1") == "40.00 0.00 4200.00 3.04"
  })
}

test "copies keep their margin if they name the compasses that made them, but not under one name" {
  with_three_crews(() => {
    restart_with_site(site_with_tolerance("2"))
    add("llama", ["ADD adit condor/1 200 0 0"])
    add("puma", ["CHECK main 5 2", "ADD condor/1 condor/2 190 175 0"])  // It doubles back.
    expect detail("MARKER condor/2") == "0.00 10.00 4200.00 32.89"

    add("condor", [
      "CHECK llama 0 2",
      "CHECK puma 5 2",
      "ADD adit condor/1 200 0@llama 0",
      "ADD condor/1 condor/2 190 175@puma 0",
    ])
    expect detail("MARKER condor/2") == "0.00 10.00 4200.00 32.89"

    // Taken as one compass's, the two errors would all but cancel.
    expect upload("condor", [
      "DROP adit condor/1 200 0@llama 0",
      "DROP condor/1 condor/2 190 175@puma 0",
      "ADD adit condor/1 200 0 0",
      "ADD condor/1 condor/2 190 180 0",
    ]) == "OK 2 2"
    expect detail("MARKER condor/2") == "0.00 10.00 4200.00 19.62"
  })
}

test "a copy goes stale when the crew that measured changes its check, until its own check follows" {
  with_three_crews(() => {
    add("llama", [from_adit])
    add("condor", ["CHECK llama-main 0 0", "ADD adit condor/1 40 90@llama-main 0"])
    expect detail("MARKER condor/1") == "40.00 0.00 4200.00 2.81"
    add("llama", ["CHECK main 4 0"])
    expect detail("MARKER condor/1") == "39.95 -1.40 4200.00 1.99"
    add("condor", ["CHECK llama-main 4 0"])
    expect detail("MARKER condor/1") == "39.90 -2.79 4200.00 2.81"
  })
}

// ## Just the warnings

test "WARNINGS has a crew's own warnings, and nothing else" {
  with_three_crews(() => {
    warnings("condor").expect_to_be("full current", [])
    add("condor", [from_adit])
    add("llama", [from_rosario])
    for crew in ["condor", "llama"] {
      warnings(crew).expect_to_be("full current", ["{their_warning} 3.68 10.00"])
    }

    warnings("puma").expect_to_be("full current", [])
    warnings("condor", warnings("condor").cursor).expect_to_be("changes current", [])
  })
}

test "WARNINGS carries on from a SYNC, and leaves the rest for the next SYNC or WAIT" {
  with_two_faces(() => {
    whole = sync("condor")
    expect whole.kind == "full current" and whole.lines.size == 7
    add("llama", ["CHECK main 0 2"])
    update = warnings("condor", whole.cursor)
    update.expect_to_be("changes current", ["{their_warning} 1.93 10.00"])

    cursor = each(update.cursor, warnings("condor", update.cursor).cursor)
    parse_update(send("condor", "{each("SYNC", "WAIT")} {cursor}\n", 1s))
      .expect_to_be("changes current", [
        "MARKER llama/1 50.00 0.00 4200.00 5.26",
        "COMPASS llama main 0.00 2.00",
      ])
  })
}

test "a handheld that has only its warnings gets the whole map from a SYNC or WAIT" {
  with_two_faces(() => {
    first = warnings("condor")
    cursor = each(first.cursor, warnings("condor", first.cursor).cursor)
    update = parse_update(send("condor", "{each("SYNC", "WAIT")} {cursor}\n", 1s))
    expect update == sync("condor")
  })
}

test "a handheld that has the latest map can still wait after WARNINGS" {
  with_two_faces(() => {
    cursor = warnings("condor", sync("condor").cursor).cursor
    expect send("condor", "WAIT {cursor}\n", 29s) == ""
  })
}

test "WARNINGS says when a warning has gone, and a NEARBY has taken its place" {
  with_two_faces(() => {
    cursor = warnings("condor").cursor
    expect upload("llama", ["DROP rosario llama/1 50 270 0", "ADD rosario llama/1 30 270 0"])
      == "OK 1 1"
    nearby = "NEARBY condor adit condor/1 llama llama/1 rosario 25.07 30.00"
    warnings("condor", cursor).expect_to_be("changes current", [nearby, "{their_warning} gone"])
    warnings("condor").expect_to_be("full current", [nearby])
  })
}

test "WARNINGS has no lines for a change that's only to the map" {
  with_two_faces(() => {
    cursor = warnings("condor").cursor
    add("puma", ["ADD puma/1 puma/2 10 0 0"])
    warnings("condor", cursor).expect_to_be("changes current", [])
  })
}

test "WARNINGS has a warning between a crew's own workings, for that crew alone" {
  with_three_crews(() => {
    add("condor", [from_adit])
    add("condor", ["ADD rosario condor/2 50 270 0"])
    own = "WARNING condor adit condor/1 condor condor/2 rosario 3.68 10.00"
    warnings("condor").expect_to_be("full current", [own])
    warnings("llama").expect_to_be("full current", [])
  })
}

test "WARNINGS starts afresh from nonsense, another crew's cursor or one from before a restart" {
  with_two_faces(() => {
    (own, lines) = (warnings("condor").cursor, ["{their_warning} 3.68 10.00"])
    warnings("condor", "x").expect_to_be("full current", lines)
    warnings("condor", warnings("llama").cursor).expect_to_be("full current", lines)
    restart_after_power_loss()
    warnings("condor", own).expect_to_be("full current", lines)
  })
}

test "a crew that fetches its warnings while another uploads misses none of them, or of the map" {
  with_three_crews(() => {
    add("condor", [from_adit])
    var handheld = Handheld {}
    handheld.catch_up(:condor, "SYNC")
    _ = simulate(
      only: [],
      () => tasks.all(
        () => handheld.catch_up(:condor, "WARNINGS"),
        () => add("llama", [from_rosario]),
      ),
    )

    expected = expected_view([(:condor, :west), (:llama, :east)], Checks(), :condor)
    handheld.catch_up(:condor, "WARNINGS")
    expect approaches_in(handheld.shown) == approaches_in(expected)
    handheld.catch_up(:condor, "SYNC")
    expect handheld.shown == expected
  })
}

test "WARNINGS needs a HELLO, and takes one word at most" {
  with_three_crews(() => {
    (connection, line, error) =
      each(("stranger", "WARNINGS", "denied"), ("condor", "WARNINGS a b", "unknown"))
    reply = write_bytes(connection, "{line}\n", 1s)
    expect reply.bytes() == "ERR {error}\n"
    expect reply.is_closed()
  })
}

// ## Any sequence of uploads, checks, syncs and power failures

type Crew = condor | llama | puma

// Between them, these make warnings, loops, blunders and unlocated legs come and go.
table Reading | line: Str {
  west        | "adit condor/1 40 90 0"
  east        | "rosario llama/1 50 270 0"
  short       | "rosario llama/2 30 270 0"
  tie         | "condor/1 llama/1 10.5 90 0"
  slip        | "adit condor/1 4 90 0"
}

type Action =
  | add(Crew, Reading)
  | drop_oldest(Crew)
  | check(Crew, CompassCheck)
  | uncheck(Crew)
  | sync(Crew)
  | warnings(Crew)
  | swap_handhelds
  | power_loss

type Actions = List<Action> where it.size <= 12

// It does what README.md tells a client to.
type Handheld { cursor: Text = "", shown: Map<Text, Text> = Map() }

fn Handheld.catch_up(edit self, crew: Crew, request: Str) {
  update = parse_update(send(crew.name, "{request} {@cursor}\n"))
  if update.kind == "full current" {
    @shown.clear()
  } else {
    expect update.kind == "changes current"
  }

  for line in update.lines {
    words = line.words().list()
    if request == "WARNINGS" { expect is_approach(line) and words.has(crew.name) }
    size = if words[0] == "MARKER" { 2 } else if words[0] == "COMPASS" { 3 } else { 7 }
    (subject, detail) = (words[..size].join(" "), words[size..].join(" "))
    if detail == "gone" { @shown.swap_remove(subject) } else { @shown[subject] = detail }
  }

  @cursor = update.cursor
}

// Draws the map afresh, and keeps the approaches that name the crew.
fn expected_view(saved: [(Crew, Reading)], checks: Checks, crew: Crew) -> Map<Text, Text> {
  lines = saved.map(((owner, reading)) => "{owner.name} {reading.line}")
  var view = Map<Text, Text>()
  for subject, fact in facts.about(samples.site(), samples.measurements(lines), checks) {
    words = subject.words().list()
    if words[0] is "MARKER" | "LEG" | "COMPASS" or words.has(crew.name) {
      view[subject] = fact.detail
    }
  }

  view
}

fn approaches_in(take view: Map<Text, Text>) -> Map<Text, Text> {
  view.retain((subject, _) => is_approach(subject))
  view
}

fn Crew.main_compass(self) -> Compass { Compass { crew: Name(@name), name: "main" } }

fn play(actions: [Action]) {
  var saved = List<(Crew, Reading)>(), handhelds = List.filled(3, Handheld {}), checks = Checks()
  for action in actions {
    match action {
      :add(crew, reading) => {
        reply = if saved.has((crew, reading)) { "OK 0 0" } else { "OK 1 0" }
        saved.push_unique((crew, reading))
        expect upload(crew.name, ["ADD {reading.line}"]) == reply
      }
      // The oldest may be another crew's, and this crew may have the same reading of its own.
      :drop_oldest(crew) => if saved.first() is some((_, reading)) {
        reply = if saved.has((crew, reading)) { "OK 0 1" } else { "OK 0 0" }
        expect upload(crew.name, ["DROP {reading.line}"]) == reply
        saved.retain(it => it != (crew, reading))
      }
      :check(crew, found) => {
        reply = if checks.get(crew.main_compass()) == found { "OK 0 0" } else { "OK 1 0" }
        checks[crew.main_compass()] = found
        expect upload(crew.name, ["CHECK main {found.correction} {found.tolerance}"]) == reply
      }
      :uncheck(crew) => {
        reply = if checks.swap_remove(crew.main_compass()) is none { "OK 0 0" } else { "OK 0 1" }
        expect upload(crew.name, ["UNCHECK main"]) == reply
      }
      :sync(crew) => {
        handhelds[Int(crew)].catch_up(crew, "SYNC")
        expect handhelds[Int(crew)].shown == expected_view(saved, checks, crew)
      }
      :warnings(crew) => {
        handhelds[Int(crew)].catch_up(crew, "WARNINGS")
        expect approaches_in(handhelds[Int(crew)].shown)
          == approaches_in(expected_view(saved, checks, crew))
      }
      :swap_handhelds => handhelds.swap(0, 2)
      :power_loss => restart_after_power_loss()
    }
  }
}

test "each handheld catches up with a plain list of what was uploaded" (
  first: Actions,
  second: Actions,
) {
  warning: List<Action> = [:add(:condor, :west), :add(:llama, :east)]
  syncs = Crew.all.map(crew => Action.sync(crew))
  with_three_crews(() => play(warning + syncs + first + syncs + second + syncs))
}

// ## Waiting for news

test "a handheld that's waiting is warned as soon as another crew uploads" {
  with_three_crews(() => {
    add("condor", [from_adit])
    cursor = sync("condor").cursor
    update = simulate(only: [], () => {
      (reply, _) = tasks.all(
        () => send("condor", "WAIT {cursor}\n", 5s),
        () => upload("llama", [from_rosario]),
      )
      parse_update(reply)
    })

    expect update.kind == "changes current" and update.lines[0] == "{their_warning} 3.68 10.00"

    // One that has missed something doesn't wait.
    expect parse_update(send("condor", "WAIT {cursor}\n", 1s)) == update
  })
}

test "a changed check ends a wait, and a repeated one doesn't" {
  with_three_crews(() => {
    add("llama", ["CHECK b 1 2"])
    expect send("condor", "WAIT {sync("condor").cursor}\n", 1s) == ""
    expect upload("llama", ["CHECK b 1 2"]) == "OK 0 0"
    expect send("condor", "", 1s) == ""
    add("llama", ["CHECK b 1 3"])
    expect parse_update(send("condor", "", 1s)).lines == ["COMPASS llama b 1.00 3.00"]
  })
}

test "uploads that leave nothing changed keep the map, which a WAIT with a bad cursor gets at once" {
  with_two_faces(() => {
    usual = sync("condor").lines
    expect usual.size == 7
    expect send("condor", "UPLOAD 0\n") == "OK 0 0\n"
    expect upload("condor", ["ADD adit condor/9 5 0 0", "DROP adit condor/9 5 0 0"]) == "OK 1 1"
    for cursor in ["x", sync("llama").cursor] {
      parse_update(send("condor", "WAIT {cursor}\n", 1s)).expect_to_be("full current", usual)
    }
  })
}

test "a wait ends after 30 quiet seconds, or at the next request" {
  with_three_crews(() => {
    cursor = sync("condor").cursor
    no_news = "MAP {cursor} changes current 0\n"
    expect send("condor", "WAIT {cursor}\n", 29s) == ""
    expect send("condor", "", 2s) == no_news

    expect send("condor", "WAIT {cursor}\n", 1s) == ""
    expect send("condor", "UPLOAD 1\n{from_adit}\n", 1s) == "{no_news}OK 1 0\n"
  })
}

test "a shutdown doesn't wait for a handheld that's waiting" {
  with_three_crews(() => {
    expect send("condor", "WAIT {sync("condor").cursor}\n", 1s) == ""
    since = checkpoint()
    send_sigterm()
    expect since.exit_codes() == [0]
    expect checkpoint().at - since.at < 1000
  })
}

// ## A map that's slow to draw

// It takes 15 s for each measurement, and is stopped if there are more than two, as it would be if
// it ran out of memory.
type SlowDrafter {}

SlowDrafter is Drafter {
  fn draw(
    self,
    previous: Frozen<Feed>,
    site: Site,
    measurements: [Measurement],
    checks: Checks,
  ) -> Drafter.draw {
    if measurements.size > 2 { panic("out of memory") }
    _ = tasks.sleep(15s * measurements.size)
    with Drafter = HelperThread {} { Drafter.draw(previous, site, measurements, checks) }
  }
}

test "a map that lacks another crew's upload is behind, until it has the warning"
    with Drafter = SlowDrafter {} {
  with_three_crews(() => {
    add("condor", [from_adit])
    add("llama", [from_rosario])  // The map of the first is being drawn.

    expect send("condor", "SYNC\n", 9s) == ""
    first = parse_update(send("condor", "", 2s))
    expect first.kind == "full behind" and first.lines.all(line => line.starts_with("MARKER"))

    // This map is finished after both uploads and after the request, but has only the first upload.
    second = parse_update(send("condor", "{each("SYNC", "WAIT")} {first.cursor}\n"))
    expect second.kind == "changes behind"
    expect second.lines == [
      "MARKER condor/1 40.00 0.00 4200.00 2.81",
      "LEG condor adit condor/1 40.00 90.00 0.00 used",
    ]

    third = parse_update(send("condor", "WAIT {second.cursor}\n", 29s))
    expect third.kind == "changes current" and third.lines[0] == "{their_warning} 3.68 10.00"
  })
}

test "a map that lacks a check is behind" with Drafter = SlowDrafter {} {
  with_three_crews(() => {
    add("condor", [from_adit])
    wait(20s)
    cursor = sync("condor").cursor
    add("llama", ["CHECK b 1 2"])
    expect sync("condor", cursor) == Update { cursor, kind: "changes behind", lines: [] }

    update = sync("condor", cursor)
    expect update.kind == "changes current" and update.lines == ["COMPASS llama b 1.00 2.00"]
  })
}

test "WARNINGS is behind after 10 s, and has the warning once that's drawn"
    with Drafter = SlowDrafter {} {
  with_three_crews(() => {
    add("condor", [from_adit])
    wait(20s)
    add("llama", [from_rosario])
    expect send("condor", "WARNINGS\n", 9s) == ""
    first = parse_update(send("condor", "", 2s))
    first.expect_to_be("full behind", [])

    wait(13s)  // The next request has to wait for the last of the drawing.
    warnings("condor", first.cursor).expect_to_be("changes current", ["{their_warning} 3.68 10.00"])
  })
}

test "a SYNC waits for a map that's nearly drawn" with Drafter = SlowDrafter {} {
  with_three_crews(() => {
    add("condor", [from_adit])
    wait(7s)
    update = parse_update(send("condor", "SYNC\n", 9s))
    expect update.kind == "full current" and update.lines.any(line => line.starts_with("LEG"))
  })
}

test "after a restart the server is busy until it has a map, but takes uploads"
    with Drafter = SlowDrafter {} {
  with_three_crews(() => {
    cursor = sync("condor").cursor
    add("condor", [from_adit])
    restart_after_power_loss()

    expect send("condor", "{each("SYNC", "WAIT", "WARNINGS")} {cursor}\n") == "ERR busy\n"
    add("llama", [from_rosario])
    expect sync("condor", cursor).kind == "full behind"

    wait(30s)
    update = sync("condor", cursor)
    expect update.kind == "full current" and update.lines[0] == "{their_warning} 3.68 10.00"
  })
}

test "a map that can't be drawn stays behind, until the cause is dropped"
    with Drafter = SlowDrafter {} {
  sim.allow_panics(2)
  with_three_crews(() => {
    (cursor, since) = (sync("condor").cursor, checkpoint())
    expect upload("condor", [first_leg, second_leg, from_adit]) == "OK 3 0"
    expect sync("condor", cursor) == Update { cursor, kind: "changes behind", lines: [] }
    expect since.was_logged("can't draw the map")

    drops: List<Text> = ["DROP adit condor/1 10 90 0", "DROP condor/1 condor/2 10 0 0"]
    expect upload("condor", drops) == "OK 0 2"
    update = parse_update(send("condor", "WAIT {cursor}\n", 29s))
    expect update.kind == "changes current" and update.lines.size == 2
  })
}
