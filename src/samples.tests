// Helpers for the tests of several modules.
import ./measurement { Measurement, Name }
import ./protocol
import ./site { Entrance, Site }

// Each line is a crew's name, and then a measurement as it's uploaded.
pub fn measurements(lines: [Str]) -> List<Measurement> {
  lines.map(line => {
    (crew, rest) = line.cut(' ')
    change = protocol.parse_edit(Name(crew), "ADD {rest else ""}") catch _ { panic("bad: {line}") }
    :add(measured) = change else panic("it's an ADD")
    measured
  })
}

pub fn site() -> Site {
  var entrances = Map<Name, Entrance>()
  entrances["adit"] = Entrance { east: 0, north: 0, up: 4200 }
  entrances["rosario"] = Entrance { east: 100, north: 0, up: 4200 }
  Site { entrances, warning_distance: 10, nearby_distance: 30 }
}
