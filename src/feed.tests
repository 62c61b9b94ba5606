table Subject | words: Str {
  marker      | "MARKER a/1"
  leg         | "LEG a adit a/1 1.00 0.00 0.00"
  ours        | "WARNING b adit b/1 a a/1 adit"
  theirs      | "WARNING b adit b/1 c adit c/1"
}

type Step = set(Subject, Bool) | remove(Subject) | publish | sync(Wanted)

fn fact(subject: Subject, detail: Str) -> Fact {
  audience: Audience = match subject {
    :marker | :leg => :everyone
    :ours => :crews("b", "a")
    :theirs => :crews("b", "c")
  }

  Fact { detail, audience }
}

fn news(feed: Feed, cursor: Str, wanted: Wanted = :everything) -> Text {
  since = feed.resume("a", wanted, cursor)
  var text = ""
  feed.write_news("a", wanted, since, edit text)
  expect feed.measure_news("a", wanted, since)
    == Extent { lines: text.count("\n"), bytes: text.size }
  text
}

fn after_warnings(feed: Feed, cursor: Str) -> Text {
  feed.cursor_after("a", :warnings, feed.resume("a", :warnings, cursor))
}

// It does what README.md tells a client to.
type Handheld { cursor: Text = "", shown: Map<Text, Text> = Map() }

fn Handheld.sync(edit self, feed: Feed, wanted: Wanted) {
  since = feed.resume("a", wanted, @cursor)
  if since is none { @shown.clear() }
  for line in news(feed, @cursor, wanted).lines() {
    (subject, some(detail)) = line.cut_last(' ') else panic("a line has a detail")
    expect wanted is :everything or subject == Subject.ours.words
    if detail == "gone" { @shown.swap_remove(subject) } else { @shown[subject] = detail }
  }

  @cursor = feed.cursor_after("a", wanted, since)
}

test "a handheld that catches up shows the latest facts for its crew" (
  steps: List<Step>,
  forgets: Bool,
) {
  var feed = Feed("run"), facts = Map<Text, Fact>(), handheld = Handheld {}
  var expected = Map<Text, Text>()
  for step in steps + [:publish, :sync(:everything)] {
    match step {
      :set(subject, detail) => facts[subject.words] = fact(subject, "{detail}")
      :remove(subject) => _ = facts.swap_remove(subject.words)
      :publish => {
        feed = feed.next(facts, slack: if forgets { 0 } else { 9 })
        expected = Map.of_pairs(facts.map((subject, it) => (copy subject, copy it.detail)))
        expected.swap_remove(Subject.theirs.words)
      }
      :sync(:everything) => {
        handheld.sync(feed, :everything)
        expect handheld.shown == expected
      }
      :sync(:warnings) => {
        handheld.sync(feed, :warnings)
        expect handheld.shown.get(Subject.ours.words) == expected.get(Subject.ours.words)
      }
    }
  }
}

fn facts_of(pairs: [(Subject, Str)]) -> Map<Text, Fact> {
  Map.of(pairs, ((subject, detail)) => (Text(subject.words), fact(subject, detail)))
}

test "only what has changed is sent" {
  first = Feed("run").next(facts_of([(:marker, "1"), (:leg, "1"), (:ours, "1"), (:theirs, "1")]))
  second = first.next(facts_of([(:marker, "2"), (:leg, "1")]))
  expect news(second, first.cursor("a")) == "MARKER a/1 2\n{Subject.ours.words} gone\n"
  expect news(second, "") == "MARKER a/1 2\n{Subject.leg.words} 1\n"
  expect news(second.next(facts_of([(:marker, "2"), (:leg, "1")])), second.cursor("a")) == ""
}

test "a cursor is only good for its own crew and run, while the feed remembers that far" {
  feed = Feed("run").next(facts_of([(:marker, "1")]))
  wanted = each(Wanted.all)
  expect feed.resume("a", wanted, feed.cursor("a")) == Versions { map: 1, warnings: 1 }
  for cursor in ["b:run:1", "a:other:1", "a:run:2", "a:run:-1", "", "a:run:1:2", "a:run:1:"] {
    expect feed.resume("a", wanted, cursor) is none
  }

  expect feed.next(Map(), slack: 0).resume("a", wanted, feed.cursor("a")) is none
}

test "the map that fetching warnings left out is sent later, and the warnings aren't sent again" {
  first = Feed("run").next(facts_of([(:marker, "1"), (:leg, "1"), (:ours, "1")]))
  second = first.next(facts_of([(:marker, "2"), (:leg, "1"), (:ours, "2"), (:theirs, "2")]))
  expect news(second, first.cursor("a"), :warnings) == "{Subject.ours.words} 2\n"
  expect news(second, after_warnings(second, first.cursor("a"))) == "MARKER a/1 2\n"

  expect second.resume("a", :everything, after_warnings(second, "")) is none
  expect after_warnings(second, second.cursor("a")) == second.cursor("a")
}

test "warnings carry on after the feed has forgotten a handheld's map, which then starts again" {
  first = Feed("run").next(facts_of([(:marker, "1")]))
  forgetful = first.next(Map(), slack: 0)
  cursor = forgetful.cursor_with_map("a", first.version)
  expect forgetful.resume("a", :warnings, cursor) == Versions { map: none, warnings: 2 }
  expect forgetful.resume("a", :everything, each(cursor, after_warnings(forgetful, cursor))) is none
}
