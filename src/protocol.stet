// Parses the lines that clients send. README.md describes them.
import ./compass { Compass, CompassCheck, Correction, main_compass, Tolerance }
import ./measurement { Bearing, Degrees, Edit, Length, Marker, Measurement, Metres, Name, Slope }
import ./rejection { Rejection }

pub const max_line_size = 256
pub const max_upload_lines = 1_000

pub type LineCount = Int where 0 <= it <= max_upload_lines

pub type Request =
  | hello(token: Text)
  | upload(LineCount)
  | sync(cursor: Text)
  | warnings(cursor: Text)
  | wait(cursor: Text)

pub fn parse_request(line: [u8]) -> Request? {
  match (try line.utf8()).words().list() {
    ["HELLO", token] => :hello(token)
    ["UPLOAD", count] => :upload(try LineCount.of(try count.parse_digits(10)))
    ["SYNC"] => :sync("")
    ["SYNC", cursor] => :sync(cursor)
    ["WARNINGS"] => :warnings("")
    ["WARNINGS", cursor] => :warnings(cursor)
    ["WAIT", cursor] => :wait(cursor)
    else => none
  }
}

// Parses one line of a crew's upload.
pub fn parse_edit(crew: Name, line: [u8]) -> Edit {
  text = line.utf8() else fail Rejection.bad
  words = text.words().list()
  match words {
    ["ADD", ..] => :add(parse_measurement(crew, words[1..]) else fail Rejection.bad)
    ["DROP", ..] => :drop(parse_measurement(crew, words[1..]) else fail Rejection.bad)
    ["CHECK", name, ..] =>
      :check(parse_compass(crew, name), parse_check(words[2..]) else fail Rejection.bad)
    ["UNCHECK", name] => :uncheck(parse_compass(crew, name))
    else => fail Rejection.bad
  }
}

fn parse_compass(crew: Name, name: Str) -> Compass {
  Compass { crew, name: Name.of(name) else fail Rejection.bad }
}

fn parse_check(words: [Str]) -> CompassCheck? {
  [correction, tolerance] = words else return none
  CompassCheck {
    correction: try Correction.of(try Degrees.read(correction)),
    tolerance: try Tolerance.of(try Degrees.read(tolerance)),
  }
}

fn parse_measurement(crew: Name, words: [Str]) -> Measurement? {
  [from, to, length, sighting, slope] = words else return none
  if from == to { return none }
  (bearing, compass_name) = sighting.cut('@')
  Measurement {
    crew,
    from: try Marker.of(from),
    to: try Marker.of(to),
    length: try Length.of(try Metres.read(length)),
    bearing: try Bearing.of(try Degrees.read(bearing)),
    slope: try Slope.of(try Degrees.read(slope)),
    compass: try Name.of(compass_name else main_compass),
  }
}
