// Proves that a handheld which catches up shows the same as one that fetches the whole map.
part of feed

// The detail that a crew should be shown for a subject.
pub spec fn Feed.view(self, crew: Str, subject: Text) -> Text? {
  fact = try @fact(subject)
  if fact.audience.includes(crew) { fact.detail } else { none }
}

// What a handheld shows for a subject, once it has applied an update as README.md says.
spec fn Feed.applied(
  self,
  crew: Str,
  wanted: Wanted,
  since: Versions?,
  subject: Text,
  shown: Text?,
) -> Text? {
  if @news(crew, wanted, since).first_where(it => it.key == subject) is some(line) {
    return line.value.detail
  }

  if since is none { none } else { shown }
}

// This is a later version of that feed, and if it can carry on from there, all that differs is
// marked as newer. `next` claims this of its result.
pub spec fn Feed.follows(self, earlier: Feed) -> Bool {
  @run_id == earlier.run_id
    and @version >= earlier.version
    and @oldest_version >= earlier.oldest_version
    and (@oldest_version > earlier.version or every subject: Text { @tracks(earlier, subject) })
}

spec fn Feed.tracks(self, earlier: Feed, subject: Text) -> Bool {
  entry = @entries.get(subject) else return not earlier.entries.has(subject)
  entry.version > earlier.version or earlier.entries.get(subject) == entry
}

// So a feed follows every earlier version of itself, however many a handheld has missed.
pub proof fn follows_all_versions(first: Feed, second: Feed, third: Feed) {
  claim first.follows(first)
  claim if second.follows(first) and third.follows(second) { third.follows(first) }
}

// **Catching up.** A handheld that showed an earlier version, and sends that version's cursor, ends
// up showing the latest one.
pub proof fn catches_up(earlier: Feed, latest: Feed, crew: Name, subject: Text) {
  require latest.follows(earlier)
  claim if earlier.cursor(crew) returns cursor {
    if latest.resume(crew, :everything, cursor) returns since {
      latest.applied(crew, :everything, since, subject, earlier.view(crew, subject))
        == latest.view(crew, subject)
    }
  }

  cursor_reads_back(earlier, latest, crew, crew)
}

// So does one that's told to start again, whatever it showed. If it wanted just its warnings, it
// has those and nothing else.
pub proof fn starts_again(latest: Feed, crew: Name, wanted: Wanted, subject: Text, shown: Text?) {
  claim latest.resume(crew, wanted, "") is none
  claim latest.applied(crew, wanted, none, subject, shown)
    == if wanted is :everything or is_approach(subject) { latest.view(crew, subject) } else { none }
}

// A cursor is accepted just for its own crew and run, while the feed remembers that far.
pub proof fn cursor_reads_back(issuer: Feed, reader: Feed, issued_to: Name, crew: Name) {
  claim if issuer.cursor(issued_to) returns cursor {
    is_good = issued_to == crew
      and issuer.run_id == reader.run_id
      and reader.oldest_version <= issuer.version <= reader.version
    versions = Versions { map: issuer.version, warnings: issuer.version }
    every wanted: Wanted {
      reader.resume(crew, wanted, cursor) == if is_good { some(versions) } else { none }
    }
  }
}

// ## Just the warnings

// **Only my warnings.** Each line is a WARNING or a NEARBY that names the crew, whatever the
// cursor.
pub proof fn warnings_are_own(feed: Feed, crew: Name, since: Versions?) {
  claim every line in feed.news(crew, :warnings, since) {
    words = line.key.bytes.parts(' ')
    is_approach(line.key) and (words.get(1) == crew.bytes or words.get(4) == crew.bytes)
  }
}

// **All my warnings.** Either request brings a handheld's warnings up to date, whatever its map.
pub proof fn warnings_catch_up(
  earlier: Feed,
  latest: Feed,
  crew: Name,
  map: Size?,
  wanted: Wanted,
  subject: Text,
) {
  require latest.follows(earlier), is_approach(subject)
  claim if earlier.cursor_with_map(crew, map) returns cursor {
    if latest.resume(crew, wanted, cursor) returns since {
      latest.applied(crew, wanted, since, subject, earlier.view(crew, subject))
        == latest.view(crew, subject)
    }
  }

  cursor_with_map_reads_back(earlier, latest, crew, crew, map, wanted)
}

// After WARNINGS, a handheld's cursor stands for no map, or else for the one that it still shows.
pub proof fn map_is_left_alone(
  warned: Feed,
  latest: Feed,
  crew: Name,
  map: Size?,
  subject: Text,
  shown: Text?,
) {
  require not is_approach(subject)
  claim latest.cursor_after(crew, :warnings, none) == latest.cursor_with_map(crew, none)
  claim if warned.cursor_with_map(crew, map) returns cursor {
    if latest.resume(crew, :warnings, cursor) returns since and since is some(versions) {
      latest.applied(crew, :warnings, since, subject, shown) == shown
        and (versions.map is none or versions.map == map)
        and latest.cursor_after(crew, :warnings, since)
          == latest.cursor_with_map(crew, versions.map)
    }
  }

  cursor_with_map_reads_back(warned, latest, crew, crew, map, :warnings)
}

// **Catching up.** The next SYNC brings that map up to date, or starts again if there's none.
pub proof fn map_catches_up(mapped: Feed, warned: Feed, latest: Feed, crew: Name, subject: Text) {
  require latest.follows(mapped), not is_approach(subject)
  claim latest.resume(crew, :everything, warned.cursor_with_map(crew, none)) is none
  claim if warned.cursor_with_map(crew, mapped.version) returns cursor {
    if latest.resume(crew, :everything, cursor) returns since {
      latest.applied(crew, :everything, since, subject, mapped.view(crew, subject))
        == latest.view(crew, subject)
    }
  }

  cursor_with_map_reads_back(warned, latest, crew, crew, none, :everything)
  cursor_with_map_reads_back(warned, latest, crew, crew, mapped.version, :everything)
}

// Such a cursor is accepted like any other, but for everything only while its map is remembered
// too.
pub proof fn cursor_with_map_reads_back(
  issuer: Feed,
  reader: Feed,
  issued_to: Name,
  crew: Name,
  map: Size?,
  wanted: Wanted,
) {
  claim if issuer.cursor_with_map(issued_to, map) returns cursor {
    has_map = map is some(version) and reader.oldest_version <= version <= reader.version
    is_good = issued_to == crew
      and issuer.run_id == reader.run_id
      and reader.oldest_version <= issuer.version <= reader.version
      and (has_map or wanted is :warnings)
    versions = Versions { map: if has_map { map } else { none }, warnings: issuer.version }
    reader.resume(crew, wanted, cursor) == if is_good { some(versions) } else { none }
  }

  if map == issuer.version {
    cursor_reads_back(issuer, reader, issued_to, crew)
  } else {
    spec first = if map is some(version) { "{version}".bytes } else { "none".bytes }
    spec second = "{issuer.version}".bytes
    prefix_reads_back(issuer, reader, issued_to, crew, first + [':'] + second)
  }
}

proof fn prefix_reads_back(issuer: Feed, reader: Feed, issued_to: Name, crew: Name, rest: [u8]) {
  claim ("{issued_to}:{issuer.run_id}:".bytes + rest).starts_with("{crew}:{reader.run_id}:")
    == (issued_to == crew and issuer.run_id == reader.run_id)
}
