// These tests run the real main on a simulated network, disk and clock.
import tasks
import server/scenarios {
  checkpoint, close, power_loss, run_command, send_sigterm, set_disk_fault, start, write_bytes,
  write_file,
}

with scenarios

const crews = "CREWS=condor:condor-0123456789ab,llama:llama-0123456789ab,puma:puma-0123456789ab"

const site_file = embed "../site.example.json"

fn with_server(scenario: fn()) {
  scenarios.run(
    main,
    settings: ["--listen", "127.0.0.1:8090", "--site", "site.json", crews],
    files: [("site.json", site_file)],
    scenario,
  )
}

// Sends text on the named connection, which stays open. Returns the reply, which is empty if there
// wasn't one.
fn send(connection: Str, text: Str) -> Text {
  write_bytes(connection, text, 20s).bytes().utf8_lossy().trim_end()
}

// A connection's name begins with its crew's, as in "condor" or "condor again".
fn sign_in(connection: Str) {
  (crew, _) = connection.cut(' ')
  expect send(connection, "HELLO {crew}-0123456789ab\n") == "OK {crew}"
}

fn upload(connection: Str, lines: [Str]) -> Text {
  send(connection, "UPLOAD {lines.size}\n{lines.join("\n")}\n")
}

const first_leg = "ADD adit condor/1 10 90 0"
const second_leg = "ADD condor/1 condor/2 10 0 0"

// ## Signing in

test "nothing is run for a client that hasn't signed in" {
  with_server(() => {
    greeting = each("", "HELLO wrong\n")
    reply = write_bytes("stranger", "{greeting}UPLOAD 1\n{first_leg}\n", 1s)
    expect reply.bytes() == "ERR denied\n"
    expect reply.is_closed()
  })
}

test "a line that isn't a command closes the connection, and the lines after it aren't run" {
  with_server(() => {
    sign_in("condor")
    line = each("UPLOAD 1001", "HELLO llama-0123456789ab", "x".repeat(300))
    reply = write_bytes("condor", "{line}\nUPLOAD 1\n{first_leg}\n", 1s)
    expect reply.bytes() == "ERR unknown\n"
    expect reply.is_closed()

    sign_in("condor again")
    expect upload("condor again", [first_leg]) == "OK 1 0"
  })
}

// ## Uploads

test "an upload can be repeated, and a measurement can be corrected" {
  with_server(() => {
    sign_in("condor")
    expect upload("condor", [first_leg, second_leg]) == "OK 2 0"
    expect upload("condor", [first_leg, "ADD condor/1 condor/2 10.00 0.0 -0"]) == "OK 0 0"

    correction = ["DROP adit condor/1 10 90 0", "ADD adit condor/1 11 90 0"]
    expect upload("condor", correction) == "OK 1 1"
    expect upload("condor", correction) == "OK 0 0"
  })
}

test "a crew can't drop another's measurement" {
  with_server(() => {
    for crew in ["condor", "llama"] { sign_in(crew) }
    expect upload("condor", [first_leg]) == "OK 1 0"
    expect upload("llama", ["DROP adit condor/1 10 90 0"]) == "OK 0 0"
    expect upload("condor", [first_leg]) == "OK 0 0"
  })
}

test "nothing is saved from an upload that has a bad line, or is cut off" {
  with_server(() => {
    sign_in("condor")
    expect upload("condor", [first_leg, "ADD adit condor/2 10 400 0", second_leg]) == "ERR bad 2"
    expect send("condor", "UPLOAD 2\n{first_leg}\nADD condor/1 condor/2 10 0 1") == ""
    close("condor")

    sign_in("condor again")
    expect upload("condor again", [first_leg, second_leg]) == "OK 2 0"
  })
}

test "a confirmed upload survives a power failure" {
  with_server(() => {
    sign_in("condor")
    expect upload("condor", [first_leg]) == "OK 1 0"
    power_loss()
    start([])
    sign_in("condor again")
    expect upload("condor again", [first_leg]) == "OK 0 0"
  })
}

test "an upload that can't be saved isn't confirmed" {
  with_server(() => {
    sign_in("condor")
    set_disk_fault(:full)
    expect upload("condor", [first_leg]) == "ERR down"
    set_disk_fault(:ok)
    expect upload("condor", [first_leg]) == "OK 1 0"
  })
}

test "whatever fails, an upload is saved whole or not at all, and a confirmed one is kept" {
  with_server(() => {
    sign_in("condor")
    reply = simulate(() => upload("condor", [first_leg, second_leg]))

    sign_in("condor again")
    again = upload("condor again", [first_leg, second_leg])
    expect again == "OK 0 0" or (again == "OK 2 0" and reply != "OK 2 0")
  })
}

test "when several handhelds upload the same measurement at once, it's added once" {
  with_server(() => {
    request = "HELLO condor-0123456789ab\nUPLOAD 1\n{first_leg}\n"
    replies = simulate(only: [], () => tasks.map_index(3, i => send("handheld-{i}", request)))
    expect replies.sorted() == ["OK condor\nOK 0 0", "OK condor\nOK 0 0", "OK condor\nOK 1 0"]
  })
}

// ## Entrances

test "a marker has to be an entrance, or belong to a crew" {
  with_server(() => {
    sign_in("condor")
    expect upload("condor", [first_leg, "ADD condor/1 2 10 0 0"]) == "ERR marker 2"
    expect upload("condor", ["ADD kondor/1 adit 10 0 0"]) == "ERR marker 1"
    expect upload("condor", [first_leg, "ADD llama/1 rosario 10 0 0"]) == "OK 2 0"
  })
}

fn restart_with_site(from: Str, to: Str) {
  send_sigterm()
  write_file("site.json", site_file.replace(from, to))
  start([])
}

test "an entrance can be added" {
  with_server(() => {
    restart_with_site(`"adit"`, `"pailaviri": { "east": 5, "north": 5, "up": 4100 }, "adit"`)
    sign_in("condor")
    expect upload("condor", ["ADD pailaviri condor/1 10 0 0"]) == "OK 1 0"
  })
}

test "the server won't start if an entrance is moved or left out" {
  with_server(() => {
    send_sigterm()
    (from, to) = each((`"east": 100`, `"east": 100.01`), ("rosario", "rosa"))
    write_file("site.json", site_file.replace(from, to))
    result = run_command("--listen 127.0.0.1:8090 --site site.json")
    expect result.exit_code == 2
    expect result.stderr.contains("moves or leaves out the entrance rosario")
  })
}
