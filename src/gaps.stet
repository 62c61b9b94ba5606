// How close two stretches of tunnel may be, allowing for measuring error.
import ./bounds { Bounds }
import ./geometry { Segment }
import ./measurement { checked_metres, Metres }
import ./mine_map { Place }
import ./site { Site }

pub type Level = warning | nearby | far

pub spec fn Level.is_as_urgent_as(self, other: Level) -> Bool { Int(self) <= Int(other) }

// `mapped` is the distance on the map, and `least` is how small the real one may be.
pub data Gap { level: Level, mapped: Metres, least: Metres }

// The most urgent gap has the lowest rank. `mapped` counts before `least`, or a distant stretch
// with a huge margin would hide one that's known to be close.
pub type Rank = (Int, Metres, Metres)
pub fn Gap.rank(self) -> Rank { (Int(@level), @mapped, @least) }

pub fn gap_between(mapped: Metres, margin: Metres, other_margin: Metres, site: Site) -> Gap {
  // **Warnings.** If the margins let the real distance be within range, that's never played down.
  claim every real: Metres {
    if real >= 0 and real + margin + other_margin >= mapped {
      result.least <= real
        and (real > site.warning_distance or result.level is :warning)
        and (real > site.nearby_distance or result.level is not :far)
    }
  }

  // And there's no warning unless they do.
  claim if result.level is :warning { mapped <= site.warning_distance + margin + other_margin }

  least = max(mapped - margin - other_margin, 0)
  level: Level = if least <= site.warning_distance {
    :warning
  } else if least <= site.nearby_distance {
    :nearby
  } else {
    :far
  }

  Gap { level, mapped, least }
}

// Where a stretch lies on the map.
pub data Outline { segment: Segment, bounds: Bounds, margin: Metres }

pub fn Outline.between(from: Place, to: Place) -> Outline {
  claim result.margin >= from.margin and result.margin >= to.margin

  Outline {
    segment: Segment { start: from.position(), end: to.position() },
    bounds: Bounds.around(from, to),
    margin: max(from.margin, to.margin),
  }
}

// Returns none if it isn't finite.
pub fn Outline.distance(self, other: Outline) -> Metres? {
  // Segments are never closer than their boxes. The search relies on that, whatever the rounding.
  claim if result is some(mapped) { mapped >= @bounds.distance(other.bounds) }

  max(try checked_metres(@segment.distance(other.segment)), @bounds.distance(other.bounds))
}

// The rule for warnings, which the claims about finding and sending them go by.
pub spec fn Outline.level(self, other: Outline, site: Site) -> Level {
  mapped = @distance(other) else return :far
  if mapped <= site.warning_distance + @margin + other.margin { return :warning }
  if mapped <= site.nearby_distance + @margin + other.margin { :nearby } else { :far }
}

pub fn Outline.gap(self, other: Outline, site: Site) -> Gap {
  claim result.level == @level(other, site)

  gap_between(@distance(other) else panic("a distance is finite"), @margin, other.margin, site)
}
