// Helpers for the tests of several modules.
import random
import ./geometry { Vector }
import ./measurement { Measurement, Name }
import ./protocol
import ./site { Entrance, Site }

// Each line is a crew's name, and then a measurement as it's uploaded.
pub fn measurements(lines: [Str]) -> List<Measurement> {
  lines.map(line => {
    (crew, rest) = line.cut(' ')
    change = protocol.parse_edit(Name(crew), "ADD {rest else ""}") catch _ { panic("bad: {line}") }
    :add(measured) = change else panic("it's an ADD")
    measured
  })
}

pub fn site() -> Site {
  var entrances = Map<Name, Entrance>()
  entrances["adit"] = Entrance { east: 0, north: 0, up: 4200 }
  entrances["rosario"] = Entrance { east: 100, north: 0, up: 4200 }
  Site { entrances, warning_distance: 10, nearby_distance: 30 }
}

// Reads the instruments, each with its usual error times `noise`.
pub fn readings(edit rng: random.Rng, offset: Vector, noise: F64 = 1.0) -> Text {
  length = offset.length() + noise * 0.05 * rng.normal()
  bearing = offset.x.atan2(offset.y).to_degrees() + noise * rng.normal()
  slope = offset.z.atan2(offset.xy().length()).to_degrees() + noise * rng.normal()
  numbers = [max(length, 0.01), (bearing + 360.0) % 360.0, slope.clamp(-90.0, 90.0)]
  numbers.map(it => it.to_fixed(2)).join(" ")
}
