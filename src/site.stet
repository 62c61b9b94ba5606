// What the cooperative has settled about its mountain, as read from the site file.
import json { Json }
import ./compass { Tolerance }
import ./measurement { Metres, Name }

// A UTM northing fits in this.
pub type Coordinate = Metres where -10_000_000 <= it <= 10_000_000
pub type Range = Metres where 0 <= it <= 1_000

pub data Entrance is Json { east: Coordinate, north: Coordinate, up: Coordinate }

pub data Site is Json {
  entrances: Map<Name, Entrance>,
  warning_distance: Range,
  nearby_distance: Range,
  compass_tolerance: Tolerance = 0,  // For each crew's `main`, until it's checked.
} where warning_distance <= nearby_distance, "nearby_distance can't be less than warning_distance"
