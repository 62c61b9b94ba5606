// Helpers for the tests of several modules.
import random
import ./compass { Checks }
import ./geometry { Vector }
import ./measurement { Marker, Measurement, Name }
import ./mine_map { MineMap, Place }
import ./protocol
import ./site { Entrance, Site }

// Each line is a crew's name, and then a measurement as it's uploaded.
pub fn measurements(lines: [Text]) -> List<Measurement> {
  lines.map(line => {
    (crew, rest) = line.cut(' ')
    change = protocol.parse_edit(Name(crew), "ADD {rest else ""}") catch _ { panic("bad: {line}") }
    :add(measured) = change else panic("it's an ADD")
    measured
  })
}

pub fn site() -> Site {
  var entrances = Map<Name, Entrance>()
  entrances["adit"] = Entrance { east: 0, north: 0, up: 4200 }
  entrances["rosario"] = Entrance { east: 100, north: 0, up: 4200 }
  Site { entrances, warning_distance: 10, nearby_distance: 30 }
}

pub fn draw(uploaded: [Measurement], checks: Checks = Checks()) -> MineMap {
  mine_map.draw(site(), uploaded, checks)
}

pub fn map_of(lines: [Text], checks: Checks = Checks()) -> MineMap {
  draw(measurements(lines), checks)
}

pub fn place_of(map: MineMap, marker: Str) -> Place {
  map.markers[Marker(marker)] else panic("{marker} is unlocated")
}

pub fn count_set_aside(map: MineMap) -> Int { map.legs.count(leg => leg.status is :set_aside(_)) }

// Reads the instruments, each with its usual error times `noise`.
pub fn readings(edit rng: random.Rng, offset: Vector, noise: F64, compass: Str = "main") -> Text {
  length = offset.length() + noise * 0.05 * rng.normal()
  bearing = offset.x.atan2(offset.y).to_degrees() + noise * rng.normal()
  slope = offset.z.atan2(offset.xy().length()).to_degrees() + noise * rng.normal()
  numbers = [max(length, 0.01), (bearing + 360.0) % 360.0, slope.clamp(-90.0, 90.0)]
  "{numbers[0].to_fixed(2)} {numbers[1].to_fixed(2)}@{compass} {numbers[2].to_fixed(2)}"
}
