import ./pose { Pose }
import ./samples { at, plan_of, straight }

test "sightings that were saved in the first version still tell what has been joined" {
  // Modules 0 and 1 were a line. 2 stood apart from revision 5, and was joined to them in 7.
  ranges = Map<Text, Revisions>.of(["0", "1", "2"], id => (id, Revisions { first: 5, last: 6 }))
  sightings = SightingsV1 { apart: ranges, outgrown: ranges }.upgraded()
  seen = each(4..=7)
  outgrown = sightings.outgrown(plan_of(List.filled(4, straight()), "0.b-1.a 1.b-2.a"), seen)
  expect outgrown.keys() == if 5 <= seen <= 6 { ranges.keys() } else { [] }
}

test "a module keeps 16 ranges, and forgets only the oldest gaps between them" {
  var ranges = List<Revisions>()
  for revision in 2..=36 by 2 { add_to_ranges(edit ranges, revision) }
  expect ranges.size == 16
  expect ranges[..2] == [Revisions { first: 2, last: 6 }, Revisions { first: 8, last: 8 }]
}

// For each of these revisions, two new modules stand apart, and are then withdrawn.
fn Sightings.add_visitors(edit self, first: Int, last: Int) {
  for revision in first..=last {
    ids: List<Text> = ["{revision}a", "{revision}b"]
    var plan = Plan()
    for id in ids {
      plan.put(id, straight())
      plan.place(id, Pose.of(at(0, 0, 0)))
    }

    @add_revision(revision, plan)
    @withdraw(ids)
  }
}

test "a layout doesn't keep growing as modules come and go" {
  var sightings = Sightings()
  sightings.add_visitors(1, 600)
  expect sightings.apart.size <= 1_000
}
