// What an upload saves, and when it's refused.
import tasks
import server/scenarios { close, set_disk_fault }
import ../main {
  first_leg, restart_after_power_loss, second_leg, send, sign_in, upload, with_three_crews,
}

with scenarios

test "an upload can be repeated, and a measurement can be corrected" {
  with_three_crews(() => {
    expect upload("condor", [first_leg, second_leg]) == "OK 2 0"
    expect upload("condor", [first_leg, "ADD condor/1 condor/2 10.00 0.0 -0"]) == "OK 0 0"

    correction: List<Text> = ["DROP adit condor/1 10 90 0", "ADD adit condor/1 11 90 0"]
    expect upload("condor", correction) == "OK 1 1"
    expect upload("condor", correction) == "OK 0 0"
  })
}

test "a crew can't drop another's measurement" {
  with_three_crews(() => {
    expect upload("condor", [first_leg]) == "OK 1 0"
    expect upload("llama", ["DROP adit condor/1 10 90 0"]) == "OK 0 0"
    expect upload("condor", [first_leg]) == "OK 0 0"
  })
}

test "nothing is saved from an upload that has a bad line, or is cut off" {
  with_three_crews(() => {
    expect upload("condor", [first_leg, "ADD adit condor/2 10 400 0", second_leg]) == "ERR bad 2"
    expect send("condor", "UPLOAD 2\n{first_leg}\nADD condor/1 condor/2 10 0 1") == ""
    close("condor")

    sign_in("condor again")
    expect upload("condor again", [first_leg, second_leg]) == "OK 2 0"
  })
}

test "a confirmed upload survives a power failure" {
  with_three_crews(() => {
    expect upload("condor", [first_leg]) == "OK 1 0"
    restart_after_power_loss()
    expect upload("condor", [first_leg]) == "OK 0 0"
  })
}

test "an upload that can't be saved isn't confirmed" {
  with_three_crews(() => {
    set_disk_fault(:full)
    expect upload("condor", [first_leg]) == "ERR down"
    set_disk_fault(:ok)
    expect upload("condor", [first_leg]) == "OK 1 0"
  })
}

test "whatever fails, an upload is saved whole or not at all, and a confirmed one is kept" {
  with_three_crews(() => {
    reply = simulate(() => upload("condor", [first_leg, second_leg]))

    sign_in("condor again")
    again = upload("condor again", [first_leg, second_leg])
    expect again == "OK 0 0" or (again == "OK 2 0" and reply != "OK 2 0")
  })
}

test "when several handhelds upload the same measurement at once, it's added once" {
  with_three_crews(() => {
    request = "HELLO condor-0123456789ab\nUPLOAD 1\n{first_leg}\n"
    replies = simulate(only: [], () => tasks.map_index(3, i => send("handheld-{i}", request)))
    expect replies.sorted() == ["OK condor\nOK 0 0\n", "OK condor\nOK 0 0\n", "OK condor\nOK 1 0\n"]
  })
}

test "an upload that's over a quota saves nothing, and doesn't hinder other crews" {
  with_three_crews(() => {
    loops = List.filled_by(1_000, i => "ADD adit puma/{i} 5 0 0")
    expect upload("condor", loops) == "OK 1000 0"
    expect upload("condor", [first_leg, "ADD condor/1 rosario 90 90 0"]) == "ERR full"
    expect upload("condor", [first_leg]) == "OK 1 0"
    expect upload("llama", ["ADD condor/1 rosario 90 90 0"]) == "OK 1 0"
  })
}

test "a marker has to be an entrance, or belong to a crew" {
  with_three_crews(() => {
    expect upload("condor", [first_leg, "ADD condor/1 2 10 0 0"]) == "ERR marker 2"
    expect upload("condor", ["ADD kondor/1 adit 10 0 0"]) == "ERR marker 1"
    expect upload("condor", [first_leg, "ADD llama/1 rosario 10 0 0"]) == "OK 2 0"
  })
}
