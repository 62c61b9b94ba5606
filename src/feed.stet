// Remembers when each fact last changed, so that a handheld is sent only what it has missed.
import ./facts { are_addressed, Audience, Fact, is_approach }
import ./measurement { Name }

part catching_up

// `detail` is none once the subject is gone. `version` is the feed's when that last changed.
data Entry { detail: Text?, audience: Audience, version: Size }

// Gone subjects are forgotten once they outnumber the rest by this many.
const usual_slack = 10_000

// Tells this run's versions from those of another run of the server.
pub type RunId = Text where not it.has(':')

pub type Feed {
  run_id: RunId,
  pub readonly version: Size = 0,
  oldest_version: Size = 0,  // A handheld that's further behind has to start again.
  entries: Map<Text, Entry> = Map(),
}
  claim @oldest_version <= @version
  claim every subject, entry in @entries { entry.audience.fits(subject) }

pub spec fn Feed.fact(self, subject: Text) -> Fact? {
  entry = try @entries.get(subject)
  Fact { detail: try entry.detail, audience: entry.audience }
}

pub fn Feed.new(run_id: RunId) -> Feed { Feed { run_id } }

// Returns the feed's next version, in which just these facts hold.
pub fn Feed.next(self, facts: Map<Text, Fact>, slack: Size = usual_slack) -> Feed {
  proved require are_addressed(facts)
  claim result.version == @version + 1 and result.run_id == @run_id
  claim every subject: Text { result.fact(subject) == facts.get(subject) }

  // **Catching up.** Whatever differs is marked as new, or else every handheld has to start again.
  claim result.oldest_version == result.version or every subject: Text {
    result.fact(subject) == @fact(subject)
      or (result.entries.get(subject) is some(entry) and entry.version == result.version)
  }

  // What was news to a handheld stays so, however many versions it misses.
  claim result.oldest_version == result.version
    or (result.oldest_version == @oldest_version and every subject, known in @entries {
      result.entries.get(subject) is some(entry)
        and (entry.version == known.version or entry.version == result.version)
    })

  claim result.follows(self)

  version = @version + 1
  entries = @entries_for(facts, version)
  if @entries.count((subject, _) => not facts.has(subject)) > facts.size + slack {
    return Feed { run_id: @run_id, version, oldest_version: version, entries }
  }

  Feed {
    run_id: @run_id,
    version,
    oldest_version: @oldest_version,
    entries: @with_gone(entries, version),
  }
}

fn Feed.entries_for(self, facts: Map<Text, Fact>, version: Size) -> Map<Text, Entry> {
  claim every subject: Text {
    result.get(subject)
      == facts.get(subject).map(fact => updated(@entries.get(subject), fact, version))
  }

  var entries = Map<Text, Entry>()
  for subject, fact in facts {
    invariant every other: Text {
      entries.get(other)
        == if _rest.has(other) {
          none
        } else {
          facts.get(other).map(it => updated(@entries.get(other), it, version))
        }
    }

    entries[subject] = updated(@entries.get(subject), fact, version)
  }

  entries
}

// Adds an entry for each subject that the feed has had, and that `entries` lacks.
fn Feed.with_gone(self, take entries: Map<Text, Entry>, version: Size) -> Map<Text, Entry> {
  claim every subject: Text {
    result.get(subject)
      == if (old entries).has(subject) {
        (old entries).get(subject)
      } else {
        @entries.get(subject).map(known => gone(known, version))
      }
  }

  for subject, known in @entries {
    invariant every other: Text {
      entries.get(other)
        == if (old entries).has(other) or _rest.has(other) {
          (old entries).get(other)
        } else {
          @entries.get(other).map(it => gone(it, version))
        }
    }

    if not entries.has(subject) { entries[subject] = gone(known, version) }
  }

  entries
}

fn updated(known: read Entry?, fact: Fact, version: Size) -> Entry {
  if known is some(entry) and entry.detail == fact.detail and entry.audience == fact.audience {
    return entry
  }

  Entry { detail: fact.detail, audience: fact.audience, version }
}

fn gone(known: Entry, version: Size) -> Entry {
  if known.detail is none {
    known
  } else {
    Entry { detail: none, audience: known.audience, version }
  }
}

// What a handheld asks for. Its warnings are its WARNING and NEARBY lines, and its map is the rest.
pub type Wanted = everything | warnings

// The versions that a handheld shows. Fetching just its warnings leaves its map behind, and `map`
// is none if it has no map that the feed can carry on from.
pub data Versions { map: Size?, warnings: Size }

// A cursor names its crew, so that a handheld which changes hands gets its new crew's warnings.
pub fn Feed.cursor(self, crew: Str) -> Text { "{crew}:{@run_id}:{@version}" }

// The cursor for this version's warnings, and a map that may be older.
fn Feed.cursor_with_map(self, crew: Str, map: Size?) -> Text {
  version = map else return "{crew}:{@run_id}:none:{@version}"
  if version == @version { @cursor(crew) } else { "{crew}:{@run_id}:{version}:{@version}" }
}

// The cursor that goes with the news. It mustn't stand for a map that wasn't sent, or the next SYNC
// would skip that.
pub fn Feed.cursor_after(self, crew: Str, wanted: Wanted, since: Versions?) -> Text {
  claim if wanted is :everything { result == @cursor(crew) }

  match wanted {
    :everything => @cursor(crew)
    :warnings => @cursor_with_map(crew, since?.map)
  }
}

// Returns the versions that a cursor stands for, or none if the feed can't carry on from it with
// what's wanted.
pub fn Feed.resume(self, crew: Str, wanted: Wanted, cursor: Str) -> Versions? {
  (first, second) = (try cursor.strip_prefix("{crew}:{@run_id}:")).cut(':')
  map = @remembered_version(first)
  if map is none and wanted is :everything { return none }
  Versions { map, warnings: try @remembered_version(second else first) }
}

fn Feed.remembered_version(self, digits: Str) -> Size? {
  version = try digits.parse_digits(10)
  if @oldest_version <= version <= @version { version } else { none }
}

// With no version to start from, a handheld needs all that isn't gone.
fn Entry.is_news(self, crew: Str, wanted: Wanted, since: Versions?) -> Bool {
  is_of_map = @audience is :everyone
  if is_of_map and wanted is :warnings { return false }
  shown: Size? = if is_of_map { since?.map } else { since?.warnings }
  is_new = if shown is some(version) { @version > version } else { @detail is not none }
  is_new and @audience.includes(crew)
}

// The entries that a handheld is sent, a line for each.
spec fn Feed.news(self, crew: Str, wanted: Wanted, since: Versions?) -> [MapEntry<Text, Entry>] {
  @entries.entry_list().filter(it => it.value.is_news(crew, wanted, since))
}

pub spec fn Feed.news_count(self, crew: Str, wanted: Wanted, since: Versions?) -> Int {
  @news(crew, wanted, since).size
}

pub spec fn Feed.news_lines(self, crew: Str, wanted: Wanted, since: Versions?) -> [u8] {
  @news(crew, wanted, since).flat_map(it => "{it.key} {it.value.detail else "gone"}\n".bytes)
}

// The size of what `write_news` writes.
pub data Extent { lines: Size = 0, bytes: Size = 0 }

pub fn Feed.measure_news(self, crew: Str, wanted: Wanted, since: Versions?) -> Extent {
  claim result.lines == @news_count(crew, wanted, since)

  var extent = Extent {}
  for subject, entry in @entries {
    if not entry.is_news(crew, wanted, since) { continue }
    extent.lines += 1
    extent.bytes += subject.size + (entry.detail?.size else "gone".size) + 2
  }

  extent
}

pub fn Feed.write_news(self, crew: Str, wanted: Wanted, since: Versions?, edit out: Text) {
  claim out.bytes == (old out).bytes + @news_lines(crew, wanted, since)

  for subject, entry in @entries {
    if entry.is_news(crew, wanted, since) { out.add("{subject} {entry.detail else "gone"}\n") }
  }
}
