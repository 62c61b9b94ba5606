// Signing in, and when a connection is closed.
import server/scenarios { checkpoint, count_writes_containing, set_disk_fault, write_bytes }
import ../main {
  first_leg, restart_after_power_loss, second_leg, send, sign_in, upload, with_three_crews,
}

with scenarios

test "nothing is run for a client that hasn't signed in" {
  with_three_crews(() => {
    greeting = each("", "HELLO wrong\n")
    reply = write_bytes("stranger", "{greeting}UPLOAD 1\n{first_leg}\n", 1s)
    expect reply.bytes() == "ERR denied\n"
    expect reply.is_closed()
  })
}

test "a line that isn't a command closes the connection, and the lines after it aren't run" {
  with_three_crews(() => {
    line = each("UPLOAD 1001", "HELLO llama-0123456789ab", "x".repeat(300))
    reply = write_bytes("condor", "{line}\nUPLOAD 1\n{first_leg}\n", 1s)
    expect reply.bytes() == "ERR unknown\n"
    expect reply.is_closed()

    sign_in("condor again")
    expect upload("condor again", [first_leg]) == "OK 1 0"
  })
}

test "a token, or a near miss, is never logged or saved" {
  with_three_crews(() => {
    since = checkpoint()
    restart_after_power_loss()
    expect send("stranger", "HELLO condor-0123456789aX\n") == "ERR denied\n"
    expect upload("condor", [first_leg]) == "OK 1 0"
    set_disk_fault(:full)
    expect upload("condor", [second_leg]) == "ERR down"
    set_disk_fault(:ok)
    expect send("condor", "HELLO condor-0123456789ab\n") == "ERR unknown\n"

    expect since.places_reached("can't save") == [:log] and count_writes_containing("condor/1") > 0
    expect since.places_reached("0123456789a") == [] and count_writes_containing("0123456789a") == 0
  })
}

test "a connection is closed after 5 idle minutes, or 30 s partway through a request" {
  with_three_crews(() => {
    (text, limit) = each(("", 5m), ("UPLOAD 2\n{first_leg}\n", 30s))
    expect not write_bytes("condor", text, limit - 2s).is_closed()
    expect write_bytes("condor", "", 4s).is_closed()
  })
}
