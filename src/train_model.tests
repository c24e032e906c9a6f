// A slow model of runs and cramped districts, for the tests to share.
import ./modules { Track }
import ./railway { End, Railway }

pub fn length_of(railway: Railway, id: Str, track: Track) -> Int {
  if track.length_mm is some(measured) { return measured }
  ends = railway.modules[id].ends
  (x, y) = (ends[track.from].x - ends[track.to].x, ends[track.from].y - ends[track.to].y)
  var length = 0
  while (length + 1) * (length + 1) <= x * x + y * y { length += 1 }
  length
}

// The joined ends that a train can go on to from this one, inside its module, and how far they are.
pub fn legs_from(railway: Railway, entry: End) -> List<(End, Int)> {
  var legs = List<(End, Int)>()
  for track in railway.modules[entry.module].tracks {
    for (from, to) in [(track.from, track.to), (track.to, track.from)] {
      exit = End { module: entry.module, end: to }
      if from == entry.end and railway.joint_at(exit) is not none {
        legs.push((exit, length_of(railway, entry.module, track)))
      }
    }
  }

  legs
}

// `districts` has the district of each end.
pub fn is_cramped(
  railway: Railway,
  districts: Map<End, Int>,
  district: Int,
  train_mm: Int,
) -> Bool {
  borders = railway.joints.filter(joint => {
    (districts.get(joint.from) == district) != (districts.get(joint.to) == district)
  })

  borders.any(start => {
    var entries = Set<(End, Int)>(), pending: List<(End, Int)> = [(start.from, 0), (start.to, 0)]
    while pending.pop() is some((entry, run)) {
      if entries.has((entry, run)) { continue }
      entries.add((entry, run))
      for (exit, length) in legs_from(railway, entry) {
        if run + length >= train_mm { continue }
        joint = railway.joint_at(exit) else panic("a leg ends at a joint")
        if joint != start and borders.has(joint) { return true }
        pending.push((joint.partner_of(exit), run + length))
      }
    }

    false
  })
}
