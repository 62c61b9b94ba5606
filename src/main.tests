// These tests run the real main on a simulated network, disk and clock.
import sim
import tasks
import server/scenarios {
  checkpoint, close, count_writes_containing, power_loss, run_command, send_sigterm, set_disk_fault,
  start, write_bytes, write_file, wait,
}
import ./compass { Checks, Compass, CompassCheck }
import ./feed { Feed }
import ./live { Drafter, HelperThread }
import ./measurement { Measurement }
import ./facts
import ./samples

with scenarios

// ## The server

const three_crews: List<Text> = ["condor", "llama", "puma"]
const example_site = embed "../site.example.json"

// Every scene begins here or at `with_two_faces`. The mine is empty, and each crew has signed in on
// a connection that's named after it.
pub fn with_three_crews(scene: fn(), site: [u8] = example_site) {
  scenarios.run(
    main,
    settings: ["--listen", "127.0.0.1:8090", "--site", "site.json", crews_setting(three_crews)],
    files: [("site.json", site)],
    () => {
      for crew in three_crews { sign_in(crew) }
      scene()
    },
  )
}

// Condor's and llama's faces are 10 m apart, so they have `their_warning`.
pub fn with_two_faces(scene: fn()) {
  with_three_crews(() => {
    add("condor", [from_adit])
    add("llama", [from_rosario])
    scene()
  })
}

fn crews_setting(crews: [Text]) -> Text {
  "CREWS=" + crews.map(crew => "{crew}:{crew}-0123456789ab").join(",")
}

// Starts the server once it has stopped, and signs the crews in again.
fn start_again(crews: [Text] = three_crews) {
  start([crews_setting(crews)])
  for crew in crews {
    close(crew)
    sign_in(crew)
  }
}

pub fn restart_after_power_loss() {
  power_loss()
  start_again()
}

pub fn restart_with_crews(crews: [Text]) {
  send_sigterm()
  start_again(crews)
}

pub fn restart_with_site(site: [u8]) {
  send_sigterm()
  write_file("site.json", site)
  start_again()
}

// Stops the server, and expects that it won't start with these settings. Returns why.
pub fn refusal_to_start(site: [u8] = example_site, variables: Str = "", flags: Str = "") -> Text {
  if scenarios.program_is_running() { send_sigterm() }
  write_file("site.json", site)
  result = run_command("{variables} --listen 127.0.0.1:8090 --site site.json {flags}")
  expect result.exit_code == 2
  result.stderr
}

// ## Site files

pub fn site_with(from: Str, to: Str, site: [u8] = example_site) -> List<u8> {
  expect site.contains(from)
  site.replace(from, to)
}

pub fn site_with_tolerance(tolerance: Str, site: [u8] = example_site) -> List<u8> {
  site_with(`"entrances"`, "\"compass_tolerance\": {tolerance}, \"entrances\"", site)
}

// It's usually 100 m east of the adit.
pub fn site_with_rosario_at(east: Str) -> List<u8> { site_with(`"east": 100`, "\"east\": {east}") }

// ## Requests

pub const first_leg = "ADD adit condor/1 10 90 0"
pub const second_leg = "ADD condor/1 condor/2 10 0 0"

pub const from_adit = "ADD adit condor/1 40 90 0"
pub const from_rosario = "ADD rosario llama/1 50 270 0"
pub const their_warning = "WARNING condor adit condor/1 llama llama/1 rosario"

// Sends text on the named connection, which stays open. Returns the reply, which is empty if there
// wasn't one in time. With no text, it just listens.
pub fn send(connection: Str, text: Str, timeout: Duration = 20s) -> Text {
  write_bytes(connection, text, timeout).bytes().utf8_lossy()
}

// A connection's name begins with its crew's, as in "condor" or "condor again".
pub fn sign_in(connection: Str) {
  (crew, _) = connection.cut(' ')
  expect send(connection, "HELLO {crew}-0123456789ab\n") == "OK {crew}\n"
}

// Returns the reply's one line.
pub fn upload(connection: Str, lines: [Text]) -> Text {
  send(connection, "UPLOAD {lines.size}\n{lines.join("\n")}\n").trim_end()
}

// Uploads lines that should each add something.
pub fn add(crew: Str, lines: [Text]) { expect upload(crew, lines) == "OK {lines.size} 0" }

pub data Update { cursor: Text, kind: Text, lines: List<Text> }

pub fn Update.expect_to_be(self, kind: Str, lines: [Text]) {
  expect @kind == kind and @lines == lines
}

fn parse_update(reply: Str) -> Update {
  lines = reply.lines().map(line => Text(line))
  ["MAP", cursor, scope, freshness, count] = lines[0].words().list() else panic("it's {reply}")
  expect count.to_int() == lines.size - 1
  Update { cursor, kind: "{scope} {freshness}", lines: copy lines[1..] }
}

pub fn sync(connection: Str, cursor: Str = "") -> Update {
  parse_update(send(connection, "SYNC {cursor}\n"))
}

fn warnings(connection: Str, cursor: Str = "") -> Update {
  parse_update(send(connection, "WARNINGS {cursor}\n"))
}

// ## Reading the map

// What the map now says about a subject, such as "MARKER condor/1".
pub fn detail(subject: Str) -> Text {
  lines = sync("condor").lines
  line = lines.first_where(it => it.starts_with("{subject} ")) else panic("there's no {subject}")
  line.trim_prefix("{subject} ")
}

// Whether the marker is drawn within its margin of this place, at the entrances' height.
pub fn covers(marker: Str, east: F64, north: F64) -> Bool {
  numbers = detail("MARKER {marker}").words().map(it => it.to_float() else panic("unlocated"))
  (numbers[0] - east).hypot(numbers[1] - north).hypot(numbers[2] - 4200.0) <= numbers[3]
}

pub fn set_aside_lines() -> List<Text> {
  sync("condor").lines.filter(line => line.contains(" set-aside "))
}

pub fn compass_lines(crew: Str) -> List<Text> {
  sync(crew).lines.filter(line => line.starts_with("COMPASS"))
}

fn is_approach(line: Str) -> Bool { line.starts_with("WARNING ") or line.starts_with("NEARBY ") }

// It also expects SYNC and WARNINGS to agree on them.
pub fn approach_lines(crew: Str) -> List<Text> {
  lines = sync(crew).lines.filter(line => is_approach(line))
  expect warnings(crew).lines == lines
  lines
}

// Condor and llama are told of just these approaches, and puma of none.
pub fn expect_approaches(lines: [Text]) {
  expect approach_lines("condor") == lines
  expect approach_lines("llama") == lines
  expect approach_lines("puma") == []
}

// Whether both crews get the same warning about each other.
pub fn are_warned(crew: Str, other: Str) -> Bool {
  others_lines = approach_lines(other)
  approach_lines(crew).any(line => line.starts_with("WARNING ") and others_lines.has(line))
}

// ## Catching up

test "a handheld gets the whole map, and then just the markers that have moved" {
  with_three_crews(() => {
    expect upload("condor", [from_adit, "ADD condor/7 condor/8 5 0 0"]) == "OK 2 0"
    first = sync("condor")
    expect first.kind == "full current"
    expect first.lines == [
      "MARKER adit 0.00 0.00 4200.00 0.00",
      "MARKER condor/1 40.00 0.00 4200.00 2.81",
      "MARKER condor/7 unlocated",
      "MARKER condor/8 unlocated",
      "MARKER rosario 100.00 0.00 4200.00 0.00",
      "LEG condor adit condor/1 40.00 90.00 0.00 used",
      "LEG condor condor/7 condor/8 5.00 0.00 0.00 unlocated",
    ]

    expect upload("condor", ["ADD condor/1 rosario 61.3 90 0"]) == "OK 1 0"
    second = sync("condor", first.cursor)
    expect second.kind == "changes current"
    expect second.lines == [
      "MARKER condor/1 39.61 0.00 4200.00 2.36",
      "LEG condor condor/1 rosario 61.30 90.00 0.00 used",
    ]
    expect sync("condor", second.cursor) == Update { ..second, lines: [] }
  })
}

test "after a restart the map is the same, and is sent afresh" {
  with_three_crews(() => {
    add("condor", [from_adit])
    before = sync("condor")
    restart_after_power_loss()
    expect upload("condor", [from_adit]) == "OK 0 0"
    after = sync("condor", before.cursor)
    expect after.kind == "full current" and after.lines == before.lines
  })
}

test "crews that upload at once each see their own work, and end up with the same map" {
  with_three_crews(() => {
    work = [("condor", from_adit), ("llama", from_rosario)]
    updates = simulate(only: [], () => tasks.map(work, ((crew, line)) => {
      expect upload(crew, [line]) == "OK 1 0"
      update = sync(crew)
      expect update.kind == "full current" and update.lines.any(it => it.starts_with("LEG {crew}"))
      update.lines + sync(crew, update.cursor).lines
    }))

    expect updates.any(lines => lines.has("{their_warning} 3.68 10.00"))
    expect sync("condor").lines == sync("llama").lines
    expect sync("condor").lines[0] == "{their_warning} 3.68 10.00"
  })
}

// ## Just the warnings

test "WARNINGS has a crew's own warnings, and nothing else" {
  with_three_crews(() => {
    warnings("condor").expect_to_be("full current", [])
    add("condor", [from_adit])
    add("llama", [from_rosario])
    for crew in ["condor", "llama"] {
      warnings(crew).expect_to_be("full current", ["{their_warning} 3.68 10.00"])
    }

    warnings("puma").expect_to_be("full current", [])
    warnings("condor", warnings("condor").cursor).expect_to_be("changes current", [])
  })
}

test "WARNINGS carries on from a SYNC, and leaves the rest for the next SYNC or WAIT" {
  with_two_faces(() => {
    whole = sync("condor")
    expect whole.kind == "full current" and whole.lines.size == 7
    add("llama", ["CHECK main 0 2"])
    update = warnings("condor", whole.cursor)
    update.expect_to_be("changes current", ["{their_warning} 1.93 10.00"])

    cursor = each(update.cursor, warnings("condor", update.cursor).cursor)
    parse_update(send("condor", "{each("SYNC", "WAIT")} {cursor}\n", 1s))
      .expect_to_be("changes current", [
        "MARKER llama/1 50.00 0.00 4200.00 5.26",
        "COMPASS llama main 0.00 2.00",
      ])
  })
}

test "a handheld that has only its warnings gets the whole map from a SYNC or WAIT" {
  with_two_faces(() => {
    first = warnings("condor")
    cursor = each(first.cursor, warnings("condor", first.cursor).cursor)
    update = parse_update(send("condor", "{each("SYNC", "WAIT")} {cursor}\n", 1s))
    expect update == sync("condor")
  })
}

test "a handheld that has the latest map can still wait after WARNINGS" {
  with_two_faces(() => {
    cursor = warnings("condor", sync("condor").cursor).cursor
    expect send("condor", "WAIT {cursor}\n", 29s) == ""
  })
}

test "WARNINGS says when a warning has gone, and a NEARBY has taken its place" {
  with_two_faces(() => {
    cursor = warnings("condor").cursor
    expect upload("llama", ["DROP rosario llama/1 50 270 0", "ADD rosario llama/1 30 270 0"])
      == "OK 1 1"
    nearby = "NEARBY condor adit condor/1 llama llama/1 rosario 25.07 30.00"
    warnings("condor", cursor).expect_to_be("changes current", [nearby, "{their_warning} gone"])
    warnings("condor").expect_to_be("full current", [nearby])
  })
}

test "WARNINGS has no lines for a change that's only to the map" {
  with_two_faces(() => {
    cursor = warnings("condor").cursor
    add("puma", ["ADD puma/1 puma/2 10 0 0"])
    warnings("condor", cursor).expect_to_be("changes current", [])
  })
}

test "WARNINGS has a warning between a crew's own workings, for that crew alone" {
  with_three_crews(() => {
    add("condor", [from_adit])
    add("condor", ["ADD rosario condor/2 50 270 0"])
    own = "WARNING condor adit condor/1 condor condor/2 rosario 3.68 10.00"
    warnings("condor").expect_to_be("full current", [own])
    warnings("llama").expect_to_be("full current", [])
  })
}

test "WARNINGS starts afresh from nonsense, another crew's cursor or one from before a restart" {
  with_two_faces(() => {
    (own, lines) = (warnings("condor").cursor, ["{their_warning} 3.68 10.00"])
    warnings("condor", "x").expect_to_be("full current", lines)
    warnings("condor", warnings("llama").cursor).expect_to_be("full current", lines)
    restart_after_power_loss()
    warnings("condor", own).expect_to_be("full current", lines)
  })
}

test "a crew that fetches its warnings while another uploads misses none of them, or of the map" {
  with_three_crews(() => {
    add("condor", [from_adit])
    var handheld = Handheld {}
    handheld.catch_up(:condor, "SYNC")
    _ = simulate(
      only: [],
      () => tasks.all(
        () => handheld.catch_up(:condor, "WARNINGS"),
        () => add("llama", [from_rosario]),
      ),
    )

    expected = expected_view([(:condor, :west), (:llama, :east)], Checks(), :condor)
    handheld.catch_up(:condor, "WARNINGS")
    expect approaches_in(handheld.shown) == approaches_in(expected)
    handheld.catch_up(:condor, "SYNC")
    expect handheld.shown == expected
  })
}

test "WARNINGS needs a HELLO, and takes one word at most" {
  with_three_crews(() => {
    (connection, line, error) =
      each(("stranger", "WARNINGS", "denied"), ("condor", "WARNINGS a b", "unknown"))
    reply = write_bytes(connection, "{line}\n", 1s)
    expect reply.bytes() == "ERR {error}\n"
    expect reply.is_closed()
  })
}

// ## Any sequence of uploads, checks, syncs and power failures

type Crew = condor | llama | puma

// Between them, these make warnings, loops, blunders and unlocated legs come and go.
table Reading | line: Str {
  west        | "adit condor/1 40 90 0"
  east        | "rosario llama/1 50 270 0"
  short       | "rosario llama/2 30 270 0"
  tie         | "condor/1 llama/1 10.5 90 0"
  slip        | "adit condor/1 4 90 0"
}

type Action =
  | add(Crew, Reading)
  | drop_oldest(Crew)
  | check(Crew, CompassCheck)
  | uncheck(Crew)
  | sync(Crew)
  | warnings(Crew)
  | swap_handhelds
  | power_loss

type Actions = List<Action> where it.size <= 12

// It does what README.md tells a client to.
type Handheld { cursor: Text = "", shown: Map<Text, Text> = Map() }

fn Handheld.catch_up(edit self, crew: Crew, request: Str) {
  update = parse_update(send(crew.name, "{request} {@cursor}\n"))
  if update.kind == "full current" {
    @shown.clear()
  } else {
    expect update.kind == "changes current"
  }

  for line in update.lines {
    words = line.words().list()
    if request == "WARNINGS" { expect is_approach(line) and words.has(crew.name) }
    size = if words[0] == "MARKER" { 2 } else if words[0] == "COMPASS" { 3 } else { 7 }
    (subject, detail) = (words[..size].join(" "), words[size..].join(" "))
    if detail == "gone" { @shown.swap_remove(subject) } else { @shown[subject] = detail }
  }

  @cursor = update.cursor
}

// Draws the map afresh, and keeps the approaches that name the crew.
fn expected_view(saved: [(Crew, Reading)], checks: Checks, crew: Crew) -> Map<Text, Text> {
  lines = saved.map(((owner, reading)) => "{owner.name} {reading.line}")
  var view = Map<Text, Text>()
  for subject, fact in facts.about(samples.site(), samples.measurements(lines), checks) {
    words = subject.words().list()
    if words[0] is "MARKER" | "LEG" | "COMPASS" or words.has(crew.name) {
      view[subject] = fact.detail
    }
  }

  view
}

fn approaches_in(take view: Map<Text, Text>) -> Map<Text, Text> {
  view.retain((subject, _) => is_approach(subject))
  view
}

fn Crew.main_compass(self) -> Compass { Compass { crew: Name(@name), name: "main" } }

fn play(actions: [Action]) {
  var saved = List<(Crew, Reading)>(), handhelds = List.filled(3, Handheld {}), checks = Checks()
  for action in actions {
    match action {
      :add(crew, reading) => {
        reply = if saved.has((crew, reading)) { "OK 0 0" } else { "OK 1 0" }
        saved.push_unique((crew, reading))
        expect upload(crew.name, ["ADD {reading.line}"]) == reply
      }
      // The oldest may be another crew's, and this crew may have the same reading of its own.
      :drop_oldest(crew) => if saved.first() is some((_, reading)) {
        reply = if saved.has((crew, reading)) { "OK 0 1" } else { "OK 0 0" }
        expect upload(crew.name, ["DROP {reading.line}"]) == reply
        saved.retain(it => it != (crew, reading))
      }
      :check(crew, found) => {
        reply = if checks.get(crew.main_compass()) == found { "OK 0 0" } else { "OK 1 0" }
        checks[crew.main_compass()] = found
        expect upload(crew.name, ["CHECK main {found.correction} {found.tolerance}"]) == reply
      }
      :uncheck(crew) => {
        reply = if checks.swap_remove(crew.main_compass()) is none { "OK 0 0" } else { "OK 0 1" }
        expect upload(crew.name, ["UNCHECK main"]) == reply
      }
      :sync(crew) => {
        handhelds[Int(crew)].catch_up(crew, "SYNC")
        expect handhelds[Int(crew)].shown == expected_view(saved, checks, crew)
      }
      :warnings(crew) => {
        handhelds[Int(crew)].catch_up(crew, "WARNINGS")
        expect approaches_in(handhelds[Int(crew)].shown)
          == approaches_in(expected_view(saved, checks, crew))
      }
      :swap_handhelds => handhelds.swap(0, 2)
      :power_loss => restart_after_power_loss()
    }
  }
}

test "each handheld catches up with a plain list of what was uploaded" (
  first: Actions,
  second: Actions,
) {
  warning: List<Action> = [:add(:condor, :west), :add(:llama, :east)]
  syncs = Crew.all.map(crew => Action.sync(crew))
  with_three_crews(() => play(warning + syncs + first + syncs + second + syncs))
}

// ## Waiting for news

test "a handheld that's waiting is warned as soon as another crew uploads" {
  with_three_crews(() => {
    add("condor", [from_adit])
    cursor = sync("condor").cursor
    update = simulate(only: [], () => {
      (reply, _) = tasks.all(
        () => send("condor", "WAIT {cursor}\n", 5s),
        () => upload("llama", [from_rosario]),
      )
      parse_update(reply)
    })

    expect update.kind == "changes current" and update.lines[0] == "{their_warning} 3.68 10.00"

    // One that has missed something doesn't wait.
    expect parse_update(send("condor", "WAIT {cursor}\n", 1s)) == update
  })
}

test "a changed check ends a wait, and a repeated one doesn't" {
  with_three_crews(() => {
    add("llama", ["CHECK b 1 2"])
    expect send("condor", "WAIT {sync("condor").cursor}\n", 1s) == ""
    expect upload("llama", ["CHECK b 1 2"]) == "OK 0 0"
    expect send("condor", "", 1s) == ""
    add("llama", ["CHECK b 1 3"])
    expect parse_update(send("condor", "", 1s)).lines == ["COMPASS llama b 1.00 3.00"]
  })
}

test "uploads that leave nothing changed keep the map, which a WAIT with a bad cursor gets at once" {
  with_two_faces(() => {
    usual = sync("condor").lines
    expect usual.size == 7
    expect send("condor", "UPLOAD 0\n") == "OK 0 0\n"
    expect upload("condor", ["ADD adit condor/9 5 0 0", "DROP adit condor/9 5 0 0"]) == "OK 1 1"
    for cursor in ["x", sync("llama").cursor] {
      parse_update(send("condor", "WAIT {cursor}\n", 1s)).expect_to_be("full current", usual)
    }
  })
}

test "a wait ends after 30 quiet seconds, or at the next request" {
  with_three_crews(() => {
    cursor = sync("condor").cursor
    no_news = "MAP {cursor} changes current 0\n"
    expect send("condor", "WAIT {cursor}\n", 29s) == ""
    expect send("condor", "", 2s) == no_news

    expect send("condor", "WAIT {cursor}\n", 1s) == ""
    expect send("condor", "UPLOAD 1\n{from_adit}\n", 1s) == "{no_news}OK 1 0\n"
  })
}

test "a shutdown doesn't wait for a handheld that's waiting" {
  with_three_crews(() => {
    expect send("condor", "WAIT {sync("condor").cursor}\n", 1s) == ""
    since = checkpoint()
    send_sigterm()
    expect since.exit_codes() == [0]
    expect checkpoint().at - since.at < 1000
  })
}

// ## A map that's slow to draw

// It takes 15 s for each measurement, and is stopped if there are more than two, as it would be if
// it ran out of memory.
type SlowDrafter {}

SlowDrafter is Drafter {
  fn draw(
    self,
    previous: Frozen<Feed>,
    site: Site,
    measurements: [Measurement],
    checks: Checks,
  ) -> Drafter.draw {
    if measurements.size > 2 { panic("out of memory") }
    _ = tasks.sleep(15s * measurements.size)
    with Drafter = HelperThread {} { Drafter.draw(previous, site, measurements, checks) }
  }
}

test "a map that lacks another crew's upload is behind, until it has the warning"
    with Drafter = SlowDrafter {} {
  with_three_crews(() => {
    add("condor", [from_adit])
    add("llama", [from_rosario])  // The map of the first is being drawn.

    expect send("condor", "SYNC\n", 9s) == ""
    first = parse_update(send("condor", "", 2s))
    expect first.kind == "full behind" and first.lines.all(line => line.starts_with("MARKER"))

    // This map is finished after both uploads and after the request, but has only the first upload.
    second = parse_update(send("condor", "{each("SYNC", "WAIT")} {first.cursor}\n"))
    expect second.kind == "changes behind"
    expect second.lines == [
      "MARKER condor/1 40.00 0.00 4200.00 2.81",
      "LEG condor adit condor/1 40.00 90.00 0.00 used",
    ]

    third = parse_update(send("condor", "WAIT {second.cursor}\n", 29s))
    expect third.kind == "changes current" and third.lines[0] == "{their_warning} 3.68 10.00"
  })
}

test "a map that lacks a check is behind" with Drafter = SlowDrafter {} {
  with_three_crews(() => {
    add("condor", [from_adit])
    wait(20s)
    cursor = sync("condor").cursor
    add("llama", ["CHECK b 1 2"])
    expect sync("condor", cursor) == Update { cursor, kind: "changes behind", lines: [] }

    update = sync("condor", cursor)
    expect update.kind == "changes current" and update.lines == ["COMPASS llama b 1.00 2.00"]
  })
}

test "WARNINGS is behind after 10 s, and has the warning once that's drawn"
    with Drafter = SlowDrafter {} {
  with_three_crews(() => {
    add("condor", [from_adit])
    wait(20s)
    add("llama", [from_rosario])
    expect send("condor", "WARNINGS\n", 9s) == ""
    first = parse_update(send("condor", "", 2s))
    first.expect_to_be("full behind", [])

    wait(13s)  // The next request has to wait for the last of the drawing.
    warnings("condor", first.cursor).expect_to_be("changes current", ["{their_warning} 3.68 10.00"])
  })
}

test "a SYNC waits for a map that's nearly drawn" with Drafter = SlowDrafter {} {
  with_three_crews(() => {
    add("condor", [from_adit])
    wait(7s)
    update = parse_update(send("condor", "SYNC\n", 9s))
    expect update.kind == "full current" and update.lines.any(line => line.starts_with("LEG"))
  })
}

test "after a restart the server is busy until it has a map, but takes uploads"
    with Drafter = SlowDrafter {} {
  with_three_crews(() => {
    cursor = sync("condor").cursor
    add("condor", [from_adit])
    restart_after_power_loss()

    expect send("condor", "{each("SYNC", "WAIT", "WARNINGS")} {cursor}\n") == "ERR busy\n"
    add("llama", [from_rosario])
    expect sync("condor", cursor).kind == "full behind"

    wait(30s)
    update = sync("condor", cursor)
    expect update.kind == "full current" and update.lines[0] == "{their_warning} 3.68 10.00"
  })
}

test "a map that can't be drawn stays behind, until the cause is dropped"
    with Drafter = SlowDrafter {} {
  sim.allow_panics(2)
  with_three_crews(() => {
    (cursor, since) = (sync("condor").cursor, checkpoint())
    expect upload("condor", [first_leg, second_leg, from_adit]) == "OK 3 0"
    expect sync("condor", cursor) == Update { cursor, kind: "changes behind", lines: [] }
    expect since.was_logged("can't draw the map")

    drops: List<Text> = ["DROP adit condor/1 10 90 0", "DROP condor/1 condor/2 10 0 0"]
    expect upload("condor", drops) == "OK 0 2"
    update = parse_update(send("condor", "WAIT {cursor}\n", 29s))
    expect update.kind == "changes current" and update.lines.size == 2
  })
}
