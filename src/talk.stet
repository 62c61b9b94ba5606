// Handles one handheld's connection. An upload gets its reply only once it's safely on disk.
import net
import tasks
import server/auth_throttle
import server/config
import server/listener
import server/rules
import server/saved_state
import ./feed { Wanted }
import ./live { Edition, Latest }
import ./measurement { Edit, Marker, Name }
import ./protocol { LineCount, max_line_size }
import ./rejection { Rejection }
import ./site { Site }
import ./state { database, OverQuota, State, UncheckedCompass }

// How long a SYNC or WARNINGS waits for the map to take in earlier uploads, before it settles for
// an older one.
const max_drawing_wait = 10s

// A WAIT is answered after this long even if there's no news, so that a handheld can tell a quiet
// mine from a lost connection.
const max_quiet_time = 30s

pub const options: listener.Options = listener.Options {
  idle_timeout: 5m,
  read_timeout: 30s,
  shutdown_timeout: 4s,
  files_per_connection: 0,
  memory_per_connection: 1 << 20,  // The largest upload fits in this.
}

// The settings that the server was started with.
pub data Cooperative { tokens: config.Tokens, site: Site }

fn Cooperative.allows_marker(self, marker: Marker) -> Bool {
  crew = measurement.owner(marker) else return @site.entrances.has(Name(marker))
  @tokens.has(crew)
}

pub fn handle_connection(edit connection: listener.Connection, cooperative: Cooperative) {
  crew = sign_in(edit connection, cooperative.tokens) else return connection.send(refusal(:denied))
  connection.send("OK {crew}\n")
  loop {
    connection.mark_idle()  // A shutdown doesn't wait for a connection that is between requests.
    match protocol.parse_request(connection.read_line(max_line_size)) {
      some(:upload(count)) => receive_upload(edit connection, cooperative, crew, count)
      some(:sync(cursor)) => sync(edit connection, crew, :everything, cursor)
      some(:warnings(cursor)) => sync(edit connection, crew, :warnings, cursor)
      some(:wait(cursor)) => {
        wait_for_news(edit connection, crew, cursor)
        sync(edit connection, crew, :everything, cursor)
      }

      // The lines that follow may belong to this one, so they mustn't run as commands.
      some(:hello(_)) | none => return connection.send(refusal(:unknown))
    }
  }
}

fn refusal(reason: Rejection) -> Text { "ERR {reason.name}\n" }

fn sign_in(edit connection: listener.Connection, tokens: config.Tokens) -> Name? {
  connection.mark_idle()
  :hello(token) = try protocol.parse_request(connection.read_line(max_line_size)) else return none
  :valid(crew) = auth_throttle.verify_token_text(connection.socket, token, tokens) else return none
  Name.of(crew) else panic("main checked each crew's name")
}

// ## Uploads

fn receive_upload(
  edit connection: listener.Connection,
  cooperative: Cooperative,
  crew: Name,
  count: LineCount,
) {
  // No upload is saved in part.
  claim before save(_, edits) { edits.size == count and save never called }

  // Only `save` can confirm it.
  claim before listener.Connection.send(_, sent) {
    sent.starts_with("ERR") or any save(_, _) returned reply { sent == reply.bytes }
  }

  // Read all of it before judging any, so that a refusal leaves the connection at the next request.
  var lines = List<List<u8>>()
  for _ in 0..count { lines.push(connection.read_line(max_line_size)) }

  var edits = List<Edit>()
  for index, line in lines {
    edits.push(read_edit(cooperative, crew, line) catch reason {
      return connection.send("ERR {reason.name} {index + 1}\n")
    })
  }

  connection.send(save(crew, edits))
  connection.flush()
}

fn read_edit(cooperative: Cooperative, crew: Name, line: [u8]) -> Edit {
  change = protocol.parse_edit(crew, line)

  // A drop isn't checked, since it may name a marker of a crew that has left.
  if change is :add(added)
      and not (cooperative.allows_marker(added.from) and cooperative.allows_marker(added.to)) {
    fail Rejection.marker
  }

  change
}

// Returns the reply.
fn save(crew: Name, edits: [Edit]) -> Text {
  // An upload is confirmed only once the store has saved it, in a single change.
  claim saved_state.Database.change.calls.size <= 1
  claim if result.starts_with("OK") {
    saved_state.Database.change returned _ and State.upload(_, crew, edits) returned _
  }

  receipt = database.change(rules.no_caller(), (state, _) => state.upload(crew, edits)) catch e {
    if e is UncheckedCompass(_) { return refusal(:compass) }
    if e is OverQuota(_) { return refusal(:full) }
    Log.line("can't save an upload: {e}")
    return refusal(:down)
  }

  "OK {receipt.added} {receipt.dropped}\n"
}

// ## Catching up

// The next request ends the wait too, so a handheld needn't hold back an upload. One whose warnings
// are ahead of its map has another cursor than the latest, and so doesn't wait.
fn wait_for_news(edit connection: listener.Connection, crew: Name, cursor: Str) {
  connection.mark_idle()
  _ = connection.wait_for_input_or(
    live.published,
    max_quiet_time,
    () => Latest.get()?.feed.cursor(crew) != cursor,
  )
}

fn sync(edit connection: listener.Connection, crew: Name, wanted: Wanted, cursor: Str) {
  // A map is judged against what was saved once the request had arrived.
  claim before update_for(revision: needed) {
    any saved_state.Database<State>.state(_) returned saved { needed == saved.revision }
  }

  revision = database.state().revision
  connection.flush()
  _ = live.published.wait_until(max_drawing_wait, () => live.includes(revision))
  reply = update_for(edit connection, crew, wanted, cursor, revision)
  connection.send(reply)
}

// The update that README.md describes, for a request that arrived at this revision.
spec fn update_from(
  edition: Edition,
  crew: Name,
  wanted: Wanted,
  cursor: Str,
  revision: Size,
) -> [u8] {
  feed = edition.feed
  since = feed.resume(crew, wanted, cursor)
  "MAP {feed.cursor_after(crew, wanted, since)}".bytes
    + (if since is none { " full" } else { " changes" }).bytes
    + (if edition.revision < revision { " behind" } else { " current" }).bytes
    + " {feed.news_count(crew, wanted, since)}\n".bytes
    + feed.news_lines(crew, wanted, since)
}

// This lets go of the map before anything is sent, or each slow handheld could keep an old one
// alive.
fn update_for(
  edit connection: listener.Connection,
  crew: Name,
  wanted: Wanted,
  cursor: Str,
  revision: Size,
) -> Text {
  // Its cursor, freshness and lines all come from one edition.
  claim if succeeds {
    last Latest.get returned latest and match latest {
      some(shown) => result.bytes == update_from(shown, crew, wanted, cursor, revision)
      none => result == "ERR busy\n"
    }
  }

  edition = Latest.get() else return refusal(:busy)
  since = edition.feed.resume(crew, wanted, cursor)
  extent = edition.feed.measure_news(crew, wanted, since)
  scope = if since is none { "full" } else { "changes" }
  freshness = if edition.revision >= revision { "current" } else { "behind" }
  next_cursor = edition.feed.cursor_after(crew, wanted, since)
  var reply = "MAP {next_cursor} {scope} {freshness} {extent.lines}\n"
  connection.reserve_memory(2 * extent.bytes)  // A growing text takes up to twice its size.
  edition.feed.write_news(crew, wanted, since, edit reply)
  reply
}

// ## Leaving

pub fn send_goodbye(socket: net.Conn, reason: listener.EndReason) {
  match reason {
    :too_long => _ = Net.write(socket, refusal(:unknown))
    :full | :draining | :idle | :stopped(_) | :closed | :aborted => {}
  }
}
