// Finds the measurements that are copies of one reading. A copy checks nothing, so it mustn't
// narrow a margin or add a vote.
import ./measurement { Degrees, has_no_copies, Length, Marker, Measurement }

// What a measurement says, written the same way as for all of its copies.
pub type Reading { from: Marker, to: Marker, length: Length, bearing: Degrees, slope: Degrees }
pub Reading is Ordered

pub fn Reading.of(measured: Measurement) -> Reading {
  Measurement { from, to, length, slope, .. } = measured
  var bearing: Degrees = if from < to { measured.bearing } else { measured.bearing + 180 }
  if bearing >= 360 { bearing -= 360 }
  if slope == 90 or slope == -90 { bearing = 0 }

  if from < to {
    Reading { from, to, length, bearing, slope }
  } else {
    Reading { from: to, to: from, length, bearing, slope: -slope }
  }
}

proof fn just_copies_share_a_reading() {
  claim every a: Measurement {
    every b: Measurement { (Reading.of(a) == Reading.of(b)) == a.is_copy_of(b) }
  }
}

// Keeps one copy of each reading, in their order. A measurement that names another crew is blamed
// sooner, so the owner's copy is preferred, or copying a leg could get it set aside.
pub fn one_of_each(measurements: [Measurement]) -> List<Measurement> {
  claim has_no_copies(result)
  claim every kept in result { measurements.has(kept) }
  claim every measured in measurements {
    any kept in result { kept.is_copy_of(measured) }
  }

  proof just_copies_share_a_reading()
  var chosen = Map<Reading, Size>()
  for index, measured in measurements {
    invariant every reading, at in chosen { at < index and Reading.of(measurements[at]) == reading }
    invariant every earlier in measurements[..index] { chosen.has(Reading.of(earlier)) }

    edit best = chosen.get_or_insert(Reading.of(measured), index)
    if measurements[best].names_another_crew() and not measured.names_another_crew() {
      best = index
    }
  }

  chosen.values().sorted().map(index => copy measurements[index])
}

// For each measurement, the index of its copy in `kept`, which must have one.
pub fn positions(measurements: [Measurement], kept: [Measurement]) -> List<Size> {
  claim result.size == measurements.size
  claim every i, a in measurements {
    every j, b in measurements { result[i] == result[j] or not a.is_copy_of(b) }
  }

  claim every i, measured in measurements {
    kept.get(result[i]) is some(it) and it.is_copy_of(measured)
  }

  proof just_copies_share_a_reading()
  var by_reading = Map<Reading, Size>()
  for index, measured in kept {
    invariant every reading, at in by_reading { at < index and Reading.of(kept[at]) == reading }

    by_reading[Reading.of(measured)] = index
  }

  measurements.map(measured => by_reading[Reading.of(measured)])
}
