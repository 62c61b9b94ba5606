// What crews measure. Each range is part of a type, so it's checked once, where a value is read
// from a client or from the disk.
import vectors
import ./compass { Compass, CompassCheck }
import ./geometry { Vector }

// The standard errors of one reading. The tape's includes holding it at the marker.
const tape_error = 0.05  // In metres.
const angle_error = 1.0  // In degrees, for the compass and the slope gauge.

pub type Metres = Decimal(2)
pub type Degrees = Decimal(2)

// Rounds to the nearest centimetre. `Metres.from_float` took a quarter of the time to draw a map.
pub fn checked_metres(distance: F64) -> Metres? {
  Metres.units(try (distance * 100.0).round_half_even().to_int())
}

pub fn to_metres(distance: F64) -> Metres {
  checked_metres(distance) else panic("a distance is finite")
}

const max_length: Metres = 200

pub type Length = Metres where 0 < it <= max_length
pub type Bearing = Degrees where 0 <= it <= 360  // Clockwise from north.
pub type Slope = Degrees where -90 <= it <= 90   // Up from level.

// The name of a crew, an entrance or a compass, or of a marker within its crew.
pub type Name = Text where is_name(it)

// An entrance's name, or `crew/name` for a marker that a crew has set. Without the crew's name, two
// crews that both number their markers from 1 would have their tunnels joined by accident.
pub type Marker = Text where is_marker(it)

fn is_name(text: Str) -> Bool {
  1 <= text.size <= 24 and text.bytes.all(c => c is 'a'..='z' | '0'..='9' | '-' | '.')
}

fn is_marker(text: Str) -> Bool {
  (first, second) = text.cut('/')
  is_name(first) and is_name(second else first)
}

// Returns none for an entrance.
pub fn owner(marker: Marker) -> Str? {
  (crew, name) = marker.cut('/')
  if name is none { none } else { crew }
}

// A measurement has no id but its contents, so uploading it again changes nothing.
pub data Measurement {
  crew: Name,
  from: Marker,
  to: Marker,
  length: Length,
  bearing: Bearing,
  slope: Slope,
  compass: Name,  // Which of the crew's compasses gave the bearing.
} where from != to

pub Measurement is Ordered

// How far `to` is east of, north of and above `from`, in metres.
pub fn Measurement.offset(self) -> Vector {
  (bearing, slope) = (F64(@bearing).to_radians(), F64(@slope).to_radians())
  vectors.vec3(bearing.sin() * slope.cos(), bearing.cos() * slope.cos(), slope.sin()) * F64(@length)
}

// The variance of the offset along any axis. Each axis is charged with both kinds of error, which
// errs on the wide side.
pub fn Measurement.variance(self) -> F64 {
  sideways_error = F64(@length) * angle_error.to_radians()
  tape_error * tape_error + sideways_error * sideways_error
}

// How near to `implied` the offset could come, if one reading were corrected or the two markers
// were swapped.
pub fn Measurement.miss_after_one_slip(self, implied: Vector) -> F64 {
  offset = @offset()
  direction = offset * (1.0 / F64(@length))
  tape = (implied - direction * implied.dot(direction).clamp(0.0, F64(max_length))).length()
  compass = (implied.xy().length() - offset.xy().length()).hypot(implied.z - offset.z)

  bearing = F64(@bearing).to_radians()
  heading = vectors.vec3(bearing.sin(), bearing.cos(), 0.0)
  in_plane = heading * max(implied.dot(heading), 0.0) + vectors.vec3(0.0, 0.0, implied.z)
  gauge = (implied - in_plane).length().hypot(in_plane.length() - F64(@length))

  swapped = (implied + offset).length()
  min(min(tape, compass), min(gauge, swapped))
}

pub fn Measurement.has_same_ends(self, other: Measurement) -> Bool {
  (@from == other.from and @to == other.to) or (@from == other.to and @to == other.from)
}

// Whether they give the same length and direction between the same two markers. The claims about
// copies go by this.
pub spec fn Measurement.is_copy_of(self, other: Measurement) -> Bool {
  is_vertical = @slope == 90 or @slope == -90
  turn = max(@bearing, other.bearing) - min(@bearing, other.bearing)
  is_forward = @from == other.from and @to == other.to and @slope == other.slope
  is_backward = @from == other.to and @to == other.from and @slope == -other.slope
  @length == other.length
    and ((is_forward and (is_vertical or turn == 0 or turn == 360))
      or (is_backward and (is_vertical or turn == 180)))
}

pub spec fn has_no_copies(measurements: [Measurement]) -> Bool {
  every i, a in measurements {
    every j, b in measurements { i == j or not a.is_copy_of(b) }
  }
}

pub fn Measurement.names_own_crew(self) -> Bool { owner(@from) == @crew or owner(@to) == @crew }

pub fn Measurement.names_another_crew(self) -> Bool {
  [@from, @to].any(marker => owner(marker) is some(crew) and crew != @crew)
}

// Whose tunnel it measures, which the claims about warnings go by.
pub spec fn Measurement.is_tunnel_of(self, crew: Name) -> Bool {
  // Whoever uploads it, a crew can't lose a tunnel that has its markers and no other crew's.
  claim if owner(@from) == crew and (owner(@to) == crew or owner(@to) is none) { result }
  claim if owner(@to) == crew and owner(@from) is none { result }

  (first, second) = (owner(@from), owner(@to))
  if first == @crew or second == @crew or (first is none and second is none) {
    crew == @crew
  } else {
    first == crew or second == crew
  }
}

pub fn Measurement.tunnel_owners(self) -> List<Name> {
  claim every crew: Name { result.has(crew) == @is_tunnel_of(crew) }

  if @names_own_crew() or not @names_another_crew() { return [@crew] }
  var crews = List<Name>()
  if owner(@from) is some(crew) { crews.push(Name(crew)) }
  if owner(@to) is some(crew) { _ = crews.push_unique(Name(crew)) }
  crews
}

pub type Edit =
  | add(Measurement)
  | drop(Measurement)
  | check(Compass, CompassCheck)
  | uncheck(Compass)

pub fn Edit.crew(self) -> Str {
  match self {
    :add(measured) | :drop(measured) => measured.crew
    :check(checked, _) | :uncheck(checked) => checked.crew
  }
}
