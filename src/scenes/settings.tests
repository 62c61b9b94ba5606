// What the server is started with, and what a restart may change.
import server/scenarios { start }
import ../main {
  add, detail, expect_approaches, from_adit, from_rosario, refusal_to_start, restart_with_crews,
  restart_with_site, send, sign_in, site_with, site_with_rosario_at, site_with_tolerance, sync,
  their_warning, upload, with_three_crews, with_two_faces,
}

with scenarios

// ## The site file

test "an entrance can be added" {
  with_three_crews(() => {
    pailaviri = `"pailaviri": { "east": 5, "north": 5, "up": 4100 }`
    restart_with_site(site_with(`"adit"`, pailaviri + `, "adit"`))
    expect upload("condor", ["ADD pailaviri condor/1 10 0 0"]) == "OK 1 0"
  })
}

test "the server won't start if an entrance is moved or left out" {
  with_three_crews(() => {
    site = each(site_with_rosario_at("100.01"), site_with("rosario", "rosa"))
    expect refusal_to_start(site).contains("moves or leaves out the entrance rosario")
  })
}

fn site_with_distances(warning: Str, nearby: Str) -> List<u8> {
  site = site_with(`"warning_distance": 10`, "\"warning_distance\": {warning}")
  site_with(`"nearby_distance": 30`, "\"nearby_distance\": {nearby}", site)
}

test "a restart may change the two distances, but the nearby one can't be the shorter" {
  with_two_faces(() => {
    restart_with_site(site_with_distances("3.67", "30"))
    expect_approaches(["NEARBY condor adit condor/1 llama llama/1 rosario 3.68 10.00"])
    restart_with_site(site_with_distances("3.67", "3.67"))
    expect_approaches([])

    expect refusal_to_start(site_with_distances("3.67", "3.66"))
      .contains("nearby_distance can't be less")
  })
}

test "the server won't start with a compass_tolerance that isn't 0 to 10" {
  with_three_crews(() => {
    // Like the site file's other numbers, it may be in quotes.
    for tolerance in ["0", "0.25", "10", `"2"`] {
      restart_with_site(site_with_tolerance(tolerance))
    }

    for tolerance in ["10.01", "10.001", "-0.01", "-0.001", "null", "true", `"11"`, `"two"`] {
      expect refusal_to_start(site_with_tolerance(tolerance)).contains("compass_tolerance")
    }
  })
}

// ## Crews

test "the server won't start if a crew's name has a capital" {
  with_three_crews(() => {
    expect refusal_to_start(variables: "CREWS=Condor:condor-0123456789ab").contains("Condor")
  })
}

test "a crew that has left can't sign in or be tied to, but its tunnels still warn" {
  with_three_crews(() => {
    expect upload("condor", [from_adit, "ADD condor/8 llama/8 5 0 0"]) == "OK 2 0"
    add("llama", [from_rosario])
    restart_with_crews(["condor"])

    expect send("llama again", "HELLO llama-0123456789ab\n") == "ERR denied\n"
    expect upload("condor", ["ADD condor/1 llama/1 10 90 0"]) == "ERR marker 1"
    expect upload("condor", ["DROP condor/8 llama/8 5 0 0"]) == "OK 0 1"
    expect sync("condor").lines[0] == "{their_warning} 3.68 10.00"
  })
}

test "a tie to a crew that has left can't be corrected until that crew is back" {
  with_three_crews(() => {
    add("puma", ["ADD adit puma/1 35 90 0"])
    add("condor", ["ADD puma/1 condor/1 50 90 0"])
    restart_with_crews(["condor", "llama"])
    correction: List<Text> = ["DROP puma/1 condor/1 50 90 0", "ADD puma/1 condor/1 5 90 0"]
    expect upload("condor", correction) == "ERR marker 2"
    expect detail("MARKER condor/1") == "85.00 0.00 4200.00 4.29"

    restart_with_crews(["condor", "llama", "puma"])
    expect upload("condor", correction) == "OK 1 1"
    expect detail("MARKER condor/1") == "40.00 0.00 4200.00 2.50"
  })
}

// ## The data folder

test "without its data, the server starts with just the entrances, unless DATA_THERE is set" {
  with_two_faces(() => {
    expect refusal_to_start(variables: "DATA_THERE=1", flags: "--data missing")
      .contains("DATA_THERE")

    start(["--listen", "127.0.0.1:8090", "--site", "site.json", "--data", "missing"])
    sign_in("condor again")
    sync("condor again").expect_to_be("full current", [
      "MARKER adit 0.00 0.00 4200.00 0.00",
      "MARKER rosario 100.00 0.00 4200.00 0.00",
    ])
  })
}
