// What crews have found out about their compasses, each of which errs the same way on every leg.
import ./measurement { Degrees, Name }

pub type Correction = Degrees where -180 <= it <= 180  // It's added to each bearing.
pub type Tolerance = Degrees where 0 <= it <= 10       // The steady error that may remain.

// Each crew names its own, so two crews' compasses are never the same one.
pub data Compass { crew: Name, name: Name }
pub Compass is Ordered

pub data CompassCheck { correction: Correction, tolerance: Tolerance }
pub type Checks = Map<Compass, CompassCheck>
