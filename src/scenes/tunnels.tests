// Whose tunnel a measurement is, and so who is warned about it.
import server/scenarios
import ../main {
  add, expect_approaches, from_adit, from_rosario, sync, their_warning, upload, with_three_crews,
  with_two_faces,
}

with scenarios

test "both crews get the same warning, and are told when it ends" {
  with_two_faces(() => {
    (condor, llama, puma) = (sync("condor"), sync("llama"), sync("puma"))
    expect condor.lines[0] == "{their_warning} 3.68 10.00"
    expect llama.lines == condor.lines and puma.lines == condor.lines[1..]
    expect sync("llama", puma.cursor) == llama

    expect upload("llama", ["DROP rosario llama/1 50 270 0", "ADD rosario llama/1 5 270 0"])
      == "OK 1 1"
    expect sync("condor", condor.cursor).lines.has("{their_warning} gone")
    expect sync("llama", llama.cursor).lines.has("{their_warning} gone")
  })
}

test "a crew is warned about its tunnel, though another crew measured it" {
  with_three_crews(() => {
    surveyor = each("puma", "llama")
    add(surveyor, [from_adit])
    add("llama", [from_rosario])
    expect_approaches(["{their_warning} 3.68 10.00"])

    expect sync("condor").lines.has("LEG {surveyor} adit condor/1 40.00 90.00 0.00 used")
    expect upload("condor", ["DROP adit condor/1 40 90 0"]) == "OK 0 0"
    expect upload(surveyor, ["DROP adit condor/1 40 90 0"]) == "OK 0 1"
    expect_approaches([])
  })
}

test "two crews are warned if a third measured both tunnels from one entrance" {
  with_three_crews(() => {
    add("puma", [from_adit, "ADD adit llama/1 40 95 0"])
    expect_approaches(["WARNING condor adit condor/1 llama adit llama/1 0.00 0.00"])
  })
}

const tie = "ADD condor/1 llama/1 20 0 0"
const tie_warning = "WARNING condor adit condor/1 llama condor/1 llama/1 0.00 0.00"

test "a tie with one of its uploader's markers is that crew's alone" {
  with_three_crews(() => {
    add("condor", [from_adit])
    add("llama", [tie])
    expect_approaches([tie_warning])
  })
}

test "a tie that a third crew measured is a stretch of both crews that it names" {
  with_three_crews(() => {
    add("condor", [from_adit])
    add("puma", [tie])
    expect_approaches([
      tie_warning,
      "WARNING condor condor/1 llama/1 llama condor/1 llama/1 0.00 0.00",
    ])
  })
}

test "a crew may drop a tunnel that another's depends on, which ends their warnings" {
  with_three_crews(() => {
    add("condor", [from_adit])
    add("llama", [tie])
    expect upload("condor", ["DROP adit condor/1 40 90 0"]) == "OK 0 1"
    expect sync("llama").lines.has("MARKER llama/1 unlocated")
    expect_approaches([])
  })
}
