// Proves that a handheld which catches up shows the same as one that fetches the whole map.
part of feed

// The detail that a crew should be shown for a subject.
pub spec fn Feed.view(self, crew: Str, subject: Text) -> Text? {
  fact = try @fact(subject)
  if fact.audience.includes(crew) { fact.detail } else { none }
}

// What a handheld shows for a subject, once it has applied an update as README.md says.
spec fn Feed.applied(self, crew: Str, since: Versions?, subject: Text, shown: Text?) -> Text? {
  if @news(crew, :everything, since).first_where(it => it.key == subject) is some(line) {
    return line.value.detail
  }

  if since is none { none } else { shown }
}

// This is a later version of that feed, and if it can carry on from there, all that differs is
// marked as newer. `next` claims this of its result.
pub spec fn Feed.follows(self, earlier: Feed) -> Bool {
  @run_id == earlier.run_id
    and @version >= earlier.version
    and @oldest_version >= earlier.oldest_version
    and (@oldest_version > earlier.version or every subject: Text { @tracks(earlier, subject) })
}

spec fn Feed.tracks(self, earlier: Feed, subject: Text) -> Bool {
  entry = @entries.get(subject) else return not earlier.entries.has(subject)
  entry.version > earlier.version or earlier.entries.get(subject) == entry
}

// So a feed follows every earlier version of itself, however many a handheld has missed.
pub proof fn follows_all_versions(first: Feed, second: Feed, third: Feed) {
  claim first.follows(first)
  claim if second.follows(first) and third.follows(second) { third.follows(first) }
}

// **Catching up.** A handheld that showed an earlier version, and sends that version's cursor, ends
// up showing the latest one.
pub proof fn catches_up(earlier: Feed, latest: Feed, crew: Name, subject: Text) {
  require latest.follows(earlier)
  claim if earlier.cursor(crew) returns cursor {
    if latest.resume(crew, :everything, cursor) returns since {
      latest.applied(crew, since, subject, earlier.view(crew, subject))
        == latest.view(crew, subject)
    }
  }

  cursor_reads_back(earlier, latest, crew, crew)
}

// So does one that's told to start again, whatever it showed.
pub proof fn starts_again(latest: Feed, crew: Name, subject: Text, shown: Text?) {
  claim latest.resume(crew, :everything, "") is none
  claim latest.applied(crew, none, subject, shown) == latest.view(crew, subject)
}

// A cursor is accepted just for its own crew and run, while the feed remembers that far.
pub proof fn cursor_reads_back(issuer: Feed, reader: Feed, issued_to: Name, crew: Name) {
  claim if issuer.cursor(issued_to) returns cursor {
    is_good = issued_to == crew
      and issuer.run_id == reader.run_id
      and reader.oldest_version <= issuer.version <= reader.version
    versions = Versions { map: issuer.version, warnings: issuer.version }
    reader.resume(crew, :everything, cursor) == if is_good { some(versions) } else { none }
  }
}
