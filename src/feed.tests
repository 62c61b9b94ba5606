table Subject | words: Str {
  marker      | "MARKER a/1"
  leg         | "LEG a adit a/1 1.00 0.00 0.00"
  ours        | "WARNING b adit b/1 a a/1 adit"
  theirs      | "WARNING b adit b/1 c adit c/1"
}

type Step = set(Subject, Bool) | remove(Subject) | publish | sync

fn fact(subject: Subject, detail: Str) -> Fact {
  audience: Audience = match subject {
    :marker | :leg => :everyone
    :ours => :crews("b", "a")
    :theirs => :crews("b", "c")
  }

  Fact { detail, audience }
}

fn news(feed: Feed, since: Size?) -> Text {
  var text = ""
  feed.write_news("a", since, edit text)
  expect feed.measure_news("a", since) == Extent { lines: text.count("\n"), bytes: text.size }
  text
}

// It does what README.md tells a client to.
type Handheld { cursor: Text = "", shown: Map<Text, Text> = Map() }

fn Handheld.sync(edit self, feed: Feed) {
  since = feed.resume("a", @cursor)
  if since is none { @shown.clear() }
  for line in news(feed, since).lines() {
    (subject, some(detail)) = line.cut_last(' ') else panic("a line has a detail")
    if detail == "gone" { @shown.swap_remove(subject) } else { @shown[subject] = detail }
  }

  @cursor = feed.cursor("a")
}

test "a handheld that catches up shows the latest facts for its crew" (
  steps: List<Step>,
  forgets: Bool,
) {
  var feed = Feed("run"), facts = Map<Text, Fact>(), handheld = Handheld {}
  var expected = Map<Text, Text>()
  for step in steps + [:publish, :sync] {
    match step {
      :set(subject, detail) => facts[subject.words] = fact(subject, "{detail}")
      :remove(subject) => _ = facts.swap_remove(subject.words)
      :publish => {
        feed = feed.next(facts, slack: if forgets { 0 } else { 9 })
        expected = Map.of_pairs(facts.map((subject, it) => (copy subject, copy it.detail)))
        expected.swap_remove(Subject.theirs.words)
      }
      :sync => {
        handheld.sync(feed)
        expect handheld.shown == expected
      }
    }
  }
}

fn facts_of(pairs: [(Subject, Str)]) -> Map<Text, Fact> {
  Map.of(pairs, ((subject, detail)) => (Text(subject.words), fact(subject, detail)))
}

test "only what has changed is sent" {
  first = Feed("run").next(facts_of([(:marker, "1"), (:leg, "1"), (:ours, "1"), (:theirs, "1")]))
  second = first.next(facts_of([(:marker, "2"), (:leg, "1")]))
  expect news(second, first.version) == "MARKER a/1 2\n{Subject.ours.words} gone\n"
  expect news(second, none) == "MARKER a/1 2\n{Subject.leg.words} 1\n"
  expect news(second.next(facts_of([(:marker, "2"), (:leg, "1")])), second.version) == ""
}

test "a cursor is only good for its own crew and run, while the feed remembers that far" {
  feed = Feed("run").next(facts_of([(:marker, "1")]))
  expect feed.resume("a", feed.cursor("a")) == 1
  expect feed.resume("a", each("b:run:1", "a:other:1", "a:run:2", "a:run:-1", "")) is none
  expect feed.next(Map(), slack: 0).resume("a", feed.cursor("a")) is none
}
