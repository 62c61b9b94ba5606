// Compares handhelds with a plain list, through any sequence of uploads, checks, syncs and power
// failures.
import tasks
import server/scenarios
import ../compass { Checks, Compass, CompassCheck }
import ../facts
import ../main {
  add, from_adit, from_rosario, is_approach, parse_update, restart_after_power_loss, send, sync,
  upload, warnings, with_three_crews,
}
import ../measurement { Name }
import ../samples

with scenarios

type Crew = condor | llama | puma

// Between them, these make warnings, loops, blunders and unlocated legs come and go.
table Reading | line: Str {
  west        | "adit condor/1 40 90 0"
  east        | "rosario llama/1 50 270 0"
  short       | "rosario llama/2 30 270 0"
  tie         | "condor/1 llama/1 10.5 90 0"
  slip        | "adit condor/1 4 90 0"
}

type Action =
  | add(Crew, Reading)
  | drop_oldest(Crew)
  | check(Crew, CompassCheck)
  | uncheck(Crew)
  | sync(Crew)
  | warnings(Crew)
  | swap_handhelds
  | power_loss

type Actions = List<Action> where it.size <= 12

// It does what README.md tells a client to.
type Handheld { cursor: Text = "", shown: Map<Text, Text> = Map() }

fn Handheld.catch_up(edit self, crew: Crew, request: Str) {
  update = parse_update(send(crew.name, "{request} {@cursor}\n"))
  if update.kind == "full current" {
    @shown.clear()
  } else {
    expect update.kind == "changes current"
  }

  for line in update.lines {
    words = line.words().list()
    if request == "WARNINGS" { expect is_approach(line) and words.has(crew.name) }
    size = if words[0] == "MARKER" { 2 } else if words[0] == "COMPASS" { 3 } else { 7 }
    (subject, detail) = (words[..size].join(" "), words[size..].join(" "))
    if detail == "gone" { @shown.swap_remove(subject) } else { @shown[subject] = detail }
  }

  @cursor = update.cursor
}

// Draws the map afresh, and keeps the approaches that name the crew.
fn expected_view(saved: [(Crew, Reading)], checks: Checks, crew: Crew) -> Map<Text, Text> {
  lines = saved.map(((owner, reading)) => "{owner.name} {reading.line}")
  var view = Map<Text, Text>()
  for subject, fact in facts.about(samples.site(), samples.measurements(lines), checks) {
    words = subject.words().list()
    if words[0] is "MARKER" | "LEG" | "COMPASS" or words.has(crew.name) {
      view[subject] = fact.detail
    }
  }

  view
}

fn approaches_in(take view: Map<Text, Text>) -> Map<Text, Text> {
  view.retain((subject, _) => is_approach(subject))
  view
}

fn Crew.main_compass(self) -> Compass { Compass { crew: Name(@name), name: "main" } }

fn play(actions: [Action]) {
  var saved = List<(Crew, Reading)>(), handhelds = List.filled(3, Handheld {}), checks = Checks()
  for action in actions {
    match action {
      :add(crew, reading) => {
        reply = if saved.has((crew, reading)) { "OK 0 0" } else { "OK 1 0" }
        saved.push_unique((crew, reading))
        expect upload(crew.name, ["ADD {reading.line}"]) == reply
      }
      // The oldest may be another crew's, and this crew may have the same reading of its own.
      :drop_oldest(crew) => if saved.first() is some((_, reading)) {
        reply = if saved.has((crew, reading)) { "OK 0 1" } else { "OK 0 0" }
        expect upload(crew.name, ["DROP {reading.line}"]) == reply
        saved.retain(it => it != (crew, reading))
      }
      :check(crew, found) => {
        reply = if checks.get(crew.main_compass()) == found { "OK 0 0" } else { "OK 1 0" }
        checks[crew.main_compass()] = found
        expect upload(crew.name, ["CHECK main {found.correction} {found.tolerance}"]) == reply
      }
      :uncheck(crew) => {
        reply = if checks.swap_remove(crew.main_compass()) is none { "OK 0 0" } else { "OK 0 1" }
        expect upload(crew.name, ["UNCHECK main"]) == reply
      }
      :sync(crew) => {
        handhelds[Int(crew)].catch_up(crew, "SYNC")
        expect handhelds[Int(crew)].shown == expected_view(saved, checks, crew)
      }
      :warnings(crew) => {
        handhelds[Int(crew)].catch_up(crew, "WARNINGS")
        expect approaches_in(handhelds[Int(crew)].shown)
          == approaches_in(expected_view(saved, checks, crew))
      }
      :swap_handhelds => handhelds.swap(0, 2)
      :power_loss => restart_after_power_loss()
    }
  }
}

test "each handheld catches up with a plain list of what was uploaded" (
  first: Actions,
  second: Actions,
) {
  warning: List<Action> = [:add(:condor, :west), :add(:llama, :east)]
  syncs = Crew.all.map(crew => Action.sync(crew))
  with_three_crews(() => play(warning + syncs + first + syncs + second + syncs))
}

test "a crew that fetches its warnings while another uploads misses none of them, or of the map" {
  with_three_crews(() => {
    add("condor", [from_adit])
    var handheld = Handheld {}
    handheld.catch_up(:condor, "SYNC")
    _ = simulate(
      only: [],
      () => tasks.all(
        () => handheld.catch_up(:condor, "WARNINGS"),
        () => add("llama", [from_rosario]),
      ),
    )

    expected = expected_view([(:condor, :west), (:llama, :east)], Checks(), :condor)
    handheld.catch_up(:condor, "WARNINGS")
    expect approaches_in(handheld.shown) == approaches_in(expected)
    handheld.catch_up(:condor, "SYNC")
    expect handheld.shown == expected
  })
}
