test "the ends of each range are accepted" {
  readings = each("0.01 0 -90", "200 360 90", "12.5 359.99 +3")
  expect parse_edit("condor", "ADD adit condor/1 {readings}") is :add(_)
}

test "a reading that no instrument gives is refused" {
  readings = each(
    "0 0 0",
    "-1 0 0",
    "200.01 0 0",
    "1.005 0 0",
    "5 -1 0",
    "5 360.01 0",
    "5 0 90.01",
    "5 0 -90.01",
    "nan 0 0",
    "1e999 0 0",
    "5,5 0 0",
    "5 0",
    "5 0 0 0",
  )
  expect parse_edit("condor", "ADD adit condor/1 {readings}") fails :bad
}

test "only a bearing can name a compass, and just one, by a proper name" {
  readings =
    each("5 @b 0", "5 0@B 0", "5 0@a@b 0", "5 0@llama/b 0", "5 360.01@b 0", "5@b 0 0", "5 0 0@b")
  expect parse_edit("condor", "ADD adit condor/1 {readings}") fails :bad
}

test "a measurement joins two different markers that have proper names" {
  markers = each("adit adit", "adit /1", "adit condor/", "adit a/b/c", "adit Condor/1")
  expect parse_edit("condor", "DROP {markers} 5 0 0") fails :bad
}

test "any readings are parsed exactly" (length: Length, bearing: Bearing, slope: Slope) {
  (suffix, name) = each(("", "main"), ("@main", "main"), ("@old", "old"))
  expect parse_edit("condor", "DROP adit llama/1 {length} {bearing}{suffix} {slope}")
    == :drop(Measurement {
      crew: "condor",
      from: "adit",
      to: "llama/1",
      length,
      bearing,
      slope,
      compass: Name(name),
    })
}

test "any check is parsed exactly" (correction: Correction, tolerance: Tolerance) {
  expect parse_edit("condor", "CHECK old {correction} {tolerance}")
    == :check(Compass { crew: "condor", name: "old" }, CompassCheck { correction, tolerance })
}

test "a check has a proper name, and two numbers in range" {
  expect parse_edit("condor", each("CHECK b -180 0", "CHECK b +180 10")) is :check(_, _)
  for line in [
    "CHECK", "CHECK b -180.01 0", "CHECK b 0.001 0", "CHECK b 0 nan", "CHECK b 0 0 0",
    "CHECK B 0 0", "UNCHECK a/b", "UNCHECK b 0",
  ] {
    expect parse_edit("condor", line) fails :bad
  }
}

expect parse_request("UPLOAD 1000") == :upload(1000)
expect parse_request("UPLOAD 1001") is none
expect parse_request("WAIT") is none
expect parse_edit("condor", "MOVE adit condor/1 5 0 0") fails :bad
expect parse_edit("condor", [0xff]) fails :bad
