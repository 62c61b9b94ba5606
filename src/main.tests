// The helpers for the tests in scenes/, which run the real main on a simulated network, disk and
// clock. Each file there says what it's about.
//
// For a new command, copy these tests:
// - Its replies and refusals: "WARNINGS has a crew's own warnings, and nothing else" and "WARNINGS
//   needs a HELLO, and takes one word at most", in scenes/updates.tests.
// - If it saves anything: "whatever fails, an upload is saved whole or not at all, and a confirmed
//   one is kept" and "when several handhelds upload the same measurement at once, it's added once",
//   in scenes/uploads.tests.
// - If it reads the map: "WARNINGS is behind after 10 s, and has the warning once that's drawn", in
//   scenes/slow_drawing.tests.
//
// Then give it an `Action` in scenes/any_sequence.tests.
import server/scenarios {
  close, power_loss, run_command, send_sigterm, start, write_bytes, write_file,
}

// ## The server

const three_crews: List<Text> = ["condor", "llama", "puma"]
const example_site = embed "../site.example.json"

// Every scene begins here or at `with_two_faces`. The mine is empty, and each crew has signed in on
// a connection that's named after it.
pub fn with_three_crews(scene: fn(), site: [u8] = example_site) {
  scenarios.run(
    main,
    settings: ["--listen", "127.0.0.1:8090", "--site", "site.json", crews_setting(three_crews)],
    files: [("site.json", site)],
    () => {
      for crew in three_crews { sign_in(crew) }
      scene()
    },
  )
}

// Condor's and llama's faces are 10 m apart, so they have `their_warning`.
pub fn with_two_faces(scene: fn()) {
  with_three_crews(() => {
    add("condor", [from_adit])
    add("llama", [from_rosario])
    scene()
  })
}

fn crews_setting(crews: [Text]) -> Text {
  "CREWS=" + crews.map(crew => "{crew}:{crew}-0123456789ab").join(",")
}

// Starts the server once it has stopped, and signs the crews in again.
fn start_again(crews: [Text] = three_crews) {
  start([crews_setting(crews)])
  for crew in crews {
    close(crew)
    sign_in(crew)
  }
}

pub fn restart_after_power_loss() {
  power_loss()
  start_again()
}

pub fn restart_with_crews(crews: [Text]) {
  send_sigterm()
  start_again(crews)
}

pub fn restart_with_site(site: [u8]) {
  send_sigterm()
  write_file("site.json", site)
  start_again()
}

// Stops the server, and expects that it won't start with these settings. Returns why.
pub fn refusal_to_start(site: [u8] = example_site, variables: Str = "", flags: Str = "") -> Text {
  if scenarios.program_is_running() { send_sigterm() }
  write_file("site.json", site)
  result = run_command("{variables} --listen 127.0.0.1:8090 --site site.json {flags}")
  expect result.exit_code == 2
  result.stderr
}

// ## Site files

pub fn site_with(from: Str, to: Str, site: [u8] = example_site) -> List<u8> {
  expect site.contains(from)
  site.replace(from, to)
}

pub fn site_with_tolerance(tolerance: Str, site: [u8] = example_site) -> List<u8> {
  site_with(`"entrances"`, "\"compass_tolerance\": {tolerance}, \"entrances\"", site)
}

// It's usually 100 m east of the adit.
pub fn site_with_rosario_at(east: Str) -> List<u8> { site_with(`"east": 100`, "\"east\": {east}") }

// ## Requests

pub const first_leg = "ADD adit condor/1 10 90 0"
pub const second_leg = "ADD condor/1 condor/2 10 0 0"

pub const from_adit = "ADD adit condor/1 40 90 0"
pub const from_rosario = "ADD rosario llama/1 50 270 0"
pub const their_warning = "WARNING condor adit condor/1 llama llama/1 rosario"

// Sends text on the named connection, which stays open. Returns the reply, which is empty if there
// wasn't one in time. With no text, it just listens.
pub fn send(connection: Str, text: Str, timeout: Duration = 20s) -> Text {
  write_bytes(connection, text, timeout).bytes().utf8_lossy()
}

// A connection's name begins with its crew's, as in "condor" or "condor again".
pub fn sign_in(connection: Str) {
  (crew, _) = connection.cut(' ')
  expect send(connection, "HELLO {crew}-0123456789ab\n") == "OK {crew}\n"
}

// Returns the reply's one line.
pub fn upload(connection: Str, lines: [Text]) -> Text {
  send(connection, "UPLOAD {lines.size}\n{lines.join("\n")}\n").trim_end()
}

// Uploads lines that should each add something.
pub fn add(crew: Str, lines: [Text]) { expect upload(crew, lines) == "OK {lines.size} 0" }

pub data Update { cursor: Text, kind: Text, lines: List<Text> }

pub fn Update.expect_to_be(self, kind: Str, lines: [Text]) {
  expect @kind == kind and @lines == lines
}

pub fn parse_update(reply: Str) -> Update {
  lines = reply.lines().map(line => Text(line))
  ["MAP", cursor, scope, freshness, count] = lines[0].words().list() else panic("it's {reply}")
  expect count.to_int() == lines.size - 1
  Update { cursor, kind: "{scope} {freshness}", lines: copy lines[1..] }
}

pub fn sync(connection: Str, cursor: Str = "") -> Update {
  parse_update(send(connection, "SYNC {cursor}\n"))
}

pub fn warnings(connection: Str, cursor: Str = "") -> Update {
  parse_update(send(connection, "WARNINGS {cursor}\n"))
}

// ## Reading the map

// What the map now says about a subject, such as "MARKER condor/1".
pub fn detail(subject: Str) -> Text {
  lines = sync("condor").lines
  line = lines.first_where(it => it.starts_with("{subject} ")) else panic("there's no {subject}")
  line.trim_prefix("{subject} ")
}

// Whether the marker is drawn within its margin of this place, at the entrances' height.
pub fn covers(marker: Str, east: F64, north: F64) -> Bool {
  numbers = detail("MARKER {marker}").words().map(it => it.to_float() else panic("unlocated"))
  (numbers[0] - east).hypot(numbers[1] - north).hypot(numbers[2] - 4200.0) <= numbers[3]
}

pub fn set_aside_lines() -> List<Text> {
  sync("condor").lines.filter(line => line.contains(" set-aside "))
}

pub fn compass_lines(crew: Str) -> List<Text> {
  sync(crew).lines.filter(line => line.starts_with("COMPASS"))
}

pub fn is_approach(line: Str) -> Bool {
  line.starts_with("WARNING ") or line.starts_with("NEARBY ")
}

// It also expects SYNC and WARNINGS to agree on them.
pub fn approach_lines(crew: Str) -> List<Text> {
  lines = sync(crew).lines.filter(line => is_approach(line))
  expect warnings(crew).lines == lines
  lines
}

// Condor and llama are told of just these approaches, and puma of none.
pub fn expect_approaches(lines: [Text]) {
  expect approach_lines("condor") == lines
  expect approach_lines("llama") == lines
  expect approach_lines("puma") == []
}

// Whether both crews get the same warning about each other.
pub fn are_warned(crew: Str, other: Str) -> Bool {
  others_lines = approach_lines(other)
  approach_lines(crew).any(line => line.starts_with("WARNING ") and others_lines.has(line))
}
