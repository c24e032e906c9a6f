// Tells whether a module has been joined to one that a planner saw standing in another section.
// That one may have left the hall in between, so it isn't enough to look at the request that joins
// them.
import server/store
import ./plan { Join, Plan }

data Revisions { first: Int, last: Int }

// Beyond this, a module's two oldest ranges become one. That can only cause a refusal.
const max_ranges = 16

// Twice what a layout holds, which leaves room for modules that have been withdrawn.
const max_remembered = 1_000

data Stamp { module: Text, revision: Int }

pub type Sightings {
  // When each module stood in a hall that had several sections, oldest first. This outlasts a
  // withdrawal, since the module may be brought back.
  apart: Map<Text, List<Revisions>> = Map(),

  // Two modules of a section were last separate at the latest revision that's stamped after the
  // one, up to and including the other. So a list does for every pair. A module that isn't in it
  // counts as coming first.
  order: List<Stamp> = [],

  // Up to this revision, `apart` may be incomplete, so every module counts as having stood apart.
  // That can only cause a refusal.
  forgotten_through: Int = 0,
}
  // No history grows past the limit. One that was saved before there was a limit may be over it.
  claim every pub method { @apart.size <= max(old @apart.size, max_remembered) }

pub Sightings is store.Row {
  version = 2
  fn upgrade(take old: SightingsV1) -> Sightings { old.upgraded() }
}

pub fn Sightings.new() -> Sightings { Sightings {} }

pub fn Sightings.add_revision(edit self, revision: Int, plan: Plan) {
  if plan.anchors.size <= 1 { return }
  for id, _ in plan.poses() { add_to_ranges(edit @apart.get_or_insert(id, []), revision) }
  while @apart.size > max_remembered { @forget_oldest() }
}

// Forgets the modules that have gone longest without standing apart.
fn Sightings.forget_oldest(edit self) {
  latest = @apart.map((_, ranges) => last_of(ranges)).sorted()
  through = latest[latest.size - max_remembered - 1]
  @apart.retain((_, ranges) => last_of(ranges) > through)
  @forgotten_through = through
}

fn last_of(ranges: [Revisions]) -> Int { ranges[ranges.size - 1].last }

fn add_to_ranges(edit ranges: List<Revisions>, revision: Int) {
  if ranges.last()?.last == revision - 1 {
    ranges[ranges.size - 1].last = revision
  } else {
    ranges.push(Revisions { first: revision, last: revision })
  }

  if ranges.size > max_ranges {
    oldest = ranges.remove(0)
    ranges[0].first = oldest.first
  }
}

// The parts were still separate at this revision. Each moves to the end, and begins with that
// stamp.
pub fn Sightings.add_join(edit self, join: Join, revision: Int) {
  for part in join.parts {
    ids = Set.of(part)
    listed = keeping(@order, id => ids.has(id))
    unlisted = ids.difference(Set.of(listed.map(stamp => stamp.module)))
    var stamps = unlisted.map(module => Stamp { module, revision: 0 }) + listed
    stamps[0].revision = revision
    @order = keeping(@order, id => not ids.has(id)) + stamps
  }
}

pub fn Sightings.withdraw(edit self, ids: [Text]) {
  @order = keeping(@order, id => not ids.has(id))
}

// Each module that's kept takes over the stamps of those just before it that aren't.
fn keeping(order: [Stamp], is_kept: fn(Str) -> Bool) -> List<Stamp> {
  var kept = List<Stamp>(), latest = 0
  for Stamp { module, revision } in order {
    latest = max(latest, revision)
    if is_kept(module) {
      kept.push(Stamp { module, revision: replace(edit latest, 0) })
    }
  }

  kept
}

// The modules that have been joined, since the revision `seen`, to one that then stood apart.
pub fn Sightings.outgrown(self, plan: Plan, seen: Int) -> Set<Text> {
  var groups = Map<Text, Int>(), group = 0, outgrown = Set<Text>()
  for Stamp { module, revision } in @order {
    if revision >= seen { group += 1 }
    if group > 0 { groups[module] = group }
  }

  if groups.is_empty() { return outgrown }
  for section in plan.sections() {
    parts = section.group_by(id => groups.get(id) else 0).values()
    outgrown.extend(@outgrown_in(Join { parts }, seen))
  }

  outgrown
}

// The modules that this joins to one that stood apart at the revision `seen`.
pub fn Sightings.outgrown_in(self, join: Join, seen: Int) -> List<Text> {
  stood = join.parts.filter(part => part.any(id => @stood_apart(id, seen)))
  join.parts.filter(part => stood.any(other => other != part)).flat_map(part => part)
}

fn Sightings.stood_apart(self, id: Str, revision: Int) -> Bool {
  if revision <= @forgotten_through { return true }
  @apart.get(id) is some(ranges) and ranges.any(range => range.first <= revision <= range.last)
}

// ## What was stored before

// `outgrown` had one range for all the modules that had been joined to each.
data SightingsV1 { apart: Map<Text, Revisions> = Map(), outgrown: Map<Text, Revisions> = Map() }
pub SightingsV1 is store.Row

// It isn't known which modules those were, so each counts as separate from all, up to its range's
// end.
fn SightingsV1.upgraded(self) -> Sightings {
  var apart = Map<Text, List<Revisions>>()
  for id, range in @apart { apart[id] = [range] }
  stamps = @outgrown.map((module, range) => Stamp { module, revision: range.last })
  Sightings { apart, order: stamps.sorted_by(stamp => stamp.revision) }
}
