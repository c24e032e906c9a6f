import ./pose { Pose }
import ./samples { at, plan_of, straight }

test "sightings that were saved in the first version still tell what has been joined" {
  // Modules 0 and 1 were a line. 2 stood apart from revision 5, and was joined to them in 7.
  ranges = Map<Text, Revisions>.of(["0", "1", "2"], id => (id, Revisions { first: 5, last: 6 }))
  sightings = SightingsV1 { apart: ranges, outgrown: ranges }.upgraded()
  seen = each(4..=7)
  outgrown = sightings.outgrown(plan_of(List.filled(4, straight()), "0.b-1.a 1.b-2.a"), seen)
  expect outgrown.keys() == if 5 <= seen <= 6 { ranges.keys() } else { [] }
}

test "a module keeps 16 ranges, and forgets only the oldest gaps between them" {
  var ranges = List<Revisions>()
  for revision in 2..=36 by 2 { add_to_ranges(edit ranges, revision) }
  expect ranges.size == 16
  expect ranges[..2] == [Revisions { first: 2, last: 6 }, Revisions { first: 8, last: 8 }]
}

// For each of these revisions, two new modules stand apart, and are then withdrawn.
fn Sightings.add_visitors(edit self, first: Int, last: Int) {
  for revision in first..=last {
    ids: List<Text> = ["{revision}a", "{revision}b"]
    var plan = Plan()
    for id in ids {
      plan.put(id, straight())
      plan.place(id, Pose.of(at(0, 0, 0)))
    }

    @add_revision(revision, plan)
    @withdraw(ids)
  }
}

test "a layout doesn't keep growing as modules come and go" {
  var sightings = Sightings()
  sightings.add_visitors(1, 600)
  expect sightings.apart.size <= 1_000
}

test "forgetting modules lets no old edit through, and refuses no recent one" {
  // Both visitors of a revision come back, and are joined in revision 601.
  (visit, seen) = each((1, 1), (100, 100), (101, 101), (100, 101), (102, 101), (600, 601))
  var sightings = Sightings(), plan = Plan()
  sightings.add_visitors(1, 600)
  ids: List<Text> = ["{visit}a", "{visit}b"]
  for id in ids { plan.put(id, straight()) }
  plan.connect(samples.joint("{ids[0]}.b-{ids[1]}.a"))
  sightings.add_join(Join { parts: [[ids[0]], [ids[1]]] }, 601)
  expect sightings.outgrown(plan, seen).keys() == if seen == visit { ids } else { [] }
}
