// What crews have found out about their compasses, each of which errs the same way on every leg.
import ./measurement { Bearing, Degrees, Measurement, Name }

// The compass that a plain bearing means. It's the only one that needs no check.
pub const main_compass: Name = "main"

pub type Correction = Degrees where -180 <= it <= 180  // It's added to each bearing.
pub type Tolerance = Degrees where 0 <= it <= 10       // The steady error that may remain.

// Each crew names its own, so two crews' compasses are never the same one.
pub data Compass { crew: Name, name: Name }
pub Compass is Ordered

pub fn Compass.of(measured: Measurement) -> Compass {
  Compass { crew: measured.crew, name: measured.compass }
}

pub data CompassCheck { correction: Correction, tolerance: Tolerance }
pub type Checks = Map<Compass, CompassCheck>

// What its crew would have uploaded, if it had only a `main` that was right.
pub fn corrected(measured: Measurement, checks: Checks) -> Measurement {
  claim result == Measurement { ..measured, bearing: result.bearing, compass: main_compass }
  claim [-36_000, 0, 36_000].has(
    (
      measured.bearing + (checks.get(Compass.of(measured))?.correction else 0) - result.bearing
    ).units
  )

  correction = checks.get(Compass.of(measured))?.correction else 0
  Measurement { ..measured, bearing: turned(measured.bearing, correction), compass: main_compass }
}

fn turned(bearing: Bearing, correction: Correction) -> Bearing {
  // How a bearing is written can decide which leg is blamed, so a tolerance alone leaves 360° be.
  if correction == 0 { return bearing }
  sum: Degrees = bearing + correction
  if sum < 0 { sum + 360 } else if sum >= 360 { sum - 360 } else { sum }
}
