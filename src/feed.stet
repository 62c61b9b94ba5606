// Remembers when each fact last changed, so that a handheld is sent only what it has missed.
import ./facts { Audience, Fact }

// `detail` is none once the subject is gone. `version` is the feed's when that last changed.
data Entry { detail: Text?, audience: Audience, version: Size }

// Gone subjects are forgotten once they outnumber the rest by this many.
const usual_slack = 10_000

pub type Feed {
  run_id: Text,  // Tells this run's versions from those of another run of the server.
  pub readonly version: Size = 0,
  oldest_version: Size = 0,  // A handheld that's further behind has to start again.
  entries: Map<Text, Entry> = Map(),
}

pub fn Feed.new(run_id: Str) -> Feed { Feed { run_id } }

// Returns the feed's next version, in which just these facts hold.
pub fn Feed.next(self, take facts: Map<Text, Fact>, slack: Size = usual_slack) -> Feed {
  version = @version + 1
  var entries = Map<Text, Entry>()
  for subject, fact in facts {
    var entry = Entry { detail: fact.detail, audience: fact.audience, version }
    if @entries.get(subject) is some(known)
        and known.detail == entry.detail
        and known.audience == entry.audience {
      entry.version = known.version
    }

    entries[subject] = entry
  }

  if @entries.count((subject, _) => not facts.has(subject)) > facts.size + slack {
    return Feed { run_id: @run_id, version, oldest_version: version, entries }
  }

  for subject, known in @entries {
    if facts.has(subject) { continue }
    gone_since = if known.detail is none { known.version } else { version }
    entries[subject] = Entry { detail: none, audience: known.audience, version: gone_since }
  }

  Feed { run_id: @run_id, version, oldest_version: @oldest_version, entries }
}

// A cursor names its crew, so that a handheld which changes hands gets its new crew's warnings.
pub fn Feed.cursor(self, crew: Str) -> Text { "{crew}:{@run_id}:{@version}" }

// Returns the version that a cursor stands for, or none if the feed can't carry on from it.
pub fn Feed.resume(self, crew: Str, cursor: Str) -> Size? {
  version = try (try cursor.strip_prefix("{crew}:{@run_id}:")).parse_digits(10)
  if @oldest_version <= version <= @version { version } else { none }
}

// With no version to start from, a handheld needs all that isn't gone.
fn Entry.is_news(self, crew: Str, since: Size?) -> Bool {
  is_new = if since is some(version) { @version > version } else { @detail is not none }
  is_new and @audience.includes(crew)
}

// The size of what `write_news` writes.
pub data Extent { lines: Size = 0, bytes: Size = 0 }

pub fn Feed.measure_news(self, crew: Str, since: Size?) -> Extent {
  var extent = Extent {}
  for subject, entry in @entries {
    if not entry.is_news(crew, since) { continue }
    extent.lines += 1
    extent.bytes += subject.size + (entry.detail?.size else "gone".size) + 2
  }

  extent
}

pub fn Feed.write_news(self, crew: Str, since: Size?, edit out: Text) {
  for subject, entry in @entries {
    if entry.is_news(crew, since) { out.add("{subject} {entry.detail else "gone"}\n") }
  }
}
