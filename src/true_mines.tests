// Helpers for the tests that survey a mine whose true shape is known. Each of those digs a shape
// that suits it, and uses these to measure it, to make mistakes and to judge the map.
import random
import vectors
import ./compass { Compass, main_compass }
import ./geometry { Vector }
import ./measurement { Name }
import ./mine_map { MineMap }
import ./samples

pub fn main_of(crew: Str) -> Compass { Compass { crew: Name(crew), name: main_compass } }

// A leg as it's written down. `mistake` is added to the true offset between its markers, and the
// compass says which crew measures it.
pub data TrueLeg {
  from: Text,
  to: Text,
  compass: Compass = main_of("a"),
  mistake: Vector = Vector.zero(),
}

pub fn TrueLeg.reversed(self) -> TrueLeg {
  TrueLeg { ..self, from: @to, to: @from, mistake: -@mistake }
}

pub fn TrueLeg.has_same_ends(self, other: TrueLeg) -> Bool {
  (@from == other.from and @to == other.to) or (@from == other.to and @to == other.from)
}

// `legs` may have the same two markers more than once.
pub data TrueMine { markers: Map<Text, Vector>, legs: List<TrueLeg> = [] }

// It has just these entrances of the sample site.
pub fn TrueMine.new(entrances: [Name]) -> TrueMine {
  site = samples.site()
  markers = Map<Text, Vector>.of(entrances, name => {
    at = site.entrances[name]
    (copy name, vectors.vec3(F64(at.east), F64(at.north), F64(at.up)))
  })

  TrueMine { markers }
}

// ## Measuring

pub fn TrueMine.offset(self, leg: TrueLeg) -> Vector {
  @markers[leg.to] - @markers[leg.from] + leg.mistake
}

// Returns a line for `samples.measurements`. The instruments have their usual errors times `noise`,
// and the compass reads `turn` degrees too high.
pub fn TrueMine.measure(
  self,
  edit rng: random.Rng,
  leg: TrueLeg,
  noise: F64 = 1.0,
  turn: F64 = 0.0,
) -> Text {
  (offset, angle) = (@offset(leg), -turn.to_radians())
  level = offset.xy().rotate(vectors.vec2(angle.cos(), angle.sin()))
  as_read = vectors.vec3(level.x, level.y, offset.z)
  Compass { crew, name } = leg.compass
  "{crew} {leg.from} {leg.to} {samples.readings(edit rng, as_read, noise, name)}"
}

// ## Mistakes

// `steepness` is 1 for every direction to be as likely, or less for mostly level ones.
pub fn any_direction(edit rng: random.Rng, steepness: F64 = 0.3) -> Vector {
  vectors.vec3(rng.normal(), rng.normal(), steepness * rng.normal()).normalize_or_zero()
}

// The size of a mistake, from 1 m to 32 m.
pub fn any_size(edit rng: random.Rng) -> F64 { (3.5 * rng.float()).exp() }

pub fn any_mistake(edit rng: random.Rng) -> Vector { any_direction(edit rng) * any_size(edit rng) }

// One marker is written down under another's name, which may be an entrance's. `is_misnamed` is
// asked about each leg that doesn't have that name already.
pub fn TrueMine.misnamed(self, marker: Text, name: Text, is_misnamed: fn() -> Bool) -> TrueMine {
  var mine = copy self
  error = @markers[marker] - @markers[name]
  for edit leg in mine.legs {
    if leg.from == name or leg.to == name or not is_misnamed() { continue }
    if leg.from == marker { leg = TrueLeg { ..leg, from: name, mistake: -error } }
    if leg.to == marker { leg = TrueLeg { ..leg, to: name, mistake: error } }
  }

  mine
}

// ## Judging a map

// How many of its markers are further from their places on the map than their margins allow. They
// all have to be located.
pub fn TrueMine.count_strays(self, map: MineMap) -> Int {
  @markers.count((marker, truth) => {
    place = samples.place_of(map, marker)
    (place.position() - truth).length() > F64(place.margin)
  })
}
