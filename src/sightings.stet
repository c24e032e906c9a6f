// Tells whether a module has been joined to one that a planner saw standing in another section.
// That one may have left the hall in between, so it isn't enough to look at the request that joins
// them.
import server/store
import ./plan { Join, Plan }

// Old plans aren't kept, and neither are the gaps in a range. That can only cause a refusal.
data Revisions { first: Int, last: Int }

pub type Sightings {
  // When each module stood in a hall that had several sections. This outlasts a withdrawal, since
  // the module may be brought back.
  apart: Map<Text, Revisions> = Map(),

  // For each module, when those that have been joined to it stood apart.
  outgrown: Map<Text, Revisions> = Map(),
}

pub Sightings is store.Row

pub fn Sightings.new() -> Sightings { Sightings {} }

fn widen(edit ranges: Map<Text, Revisions>, ids: [Text], more: Revisions) {
  for id in ids {
    edit range = ranges.get_or_insert(id, more)
    range = Revisions { first: min(range.first, more.first), last: max(range.last, more.last) }
  }
}

pub fn Sightings.add_revision(edit self, revision: Int, plan: Plan) {
  if plan.anchors.size > 1 {
    widen(edit @apart, plan.poses().keys(), Revisions { first: revision, last: revision })
  }
}

pub fn Sightings.add_join(edit self, join: Join) {
  for index, part in join.parts {
    ranges = part.filter_map(id => @apart.get(id))
    first = ranges.map(range => range.first).min() else continue
    last = ranges.map(range => range.last).max() else continue
    for other_index, other in join.parts {
      if other_index != index { widen(edit @outgrown, other, Revisions { first, last }) }
    }
  }
}

pub fn Sightings.withdraw(edit self, ids: [Text]) { @outgrown.retain((id, _) => not ids.has(id)) }

// Whether this module has been joined to one that stood apart from it at the revision `seen`.
pub fn Sightings.has_outgrown(self, id: Str, seen: Int) -> Bool {
  @outgrown.get(id) is some(range) and range.first <= seen <= range.last
}
