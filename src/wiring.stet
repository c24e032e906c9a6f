// Track polarity, and the loops that would short the power.
//
// Look out of a module through one of its ends, and call the rails left and right. Follow the left
// one along a track to the module's other end, or across a joint to the next module's end. That end
// faces the other way, so there it's the right rail. Every such link swaps the names, and so a loop
// with an odd number of links connects the left rail to the right.
import json { Json }
import ./forest { Visit }
import ./railway { End, Railway }

// ## What has to be found

spec fn has_live_track(railway: Railway, a: End, b: End) -> Bool {
  a.module == b.module
    and railway.modules.get(a.module) is some(module)
    and any track in module.tracks {
      not track.has_reverser and track.from == a.end and track.to == b.end
    }
}

spec fn are_linked(railway: Railway, a: End, b: End, may_be_insulated: Bool) -> Bool {
  has_live_track(railway, a, b) or has_live_track(railway, b, a) or any joint in railway.joints {
    (may_be_insulated or not joint.insulated)
      and ((joint.from == a and joint.to == b) or (joint.from == b and joint.to == a))
  }
}

spec fn is_live_route(railway: Railway, ends: [End]) -> Bool {
  every i in 1..ends.size {
    are_linked(railway, ends[i - 1], ends[i], may_be_insulated: false)
  }
}

// A loop that reverses, and has at most one insulated joint, which a train's wheels would bridge.
spec fn is_uninsulated_reversing_loop(railway: Railway, ends: [End]) -> Bool {
  ends.size % 2 == 1
    and is_live_route(railway, ends)
    and are_linked(railway, ends[ends.size - 1], ends[0], may_be_insulated: true)
}

pub spec fn has_no_uninsulated_reversing_loop(railway: Railway) -> Bool {
  every ends: List<End> { not is_uninsulated_reversing_loop(railway, ends) }
}

// ## Finding it

// A track, a joint or two ends that touch. Here an End may also be a buffer stop.
pub data Link { from: End, to: End, insulated: Bool }

// A district is all the track that's connected without a gap, and has a power feed of its own.
pub data Feed is Json { district: Int, left_rail_positive: Bool }

fn Feed.swapped(self) -> Feed { Feed { ..self, left_rail_positive: not @left_rail_positive } }

pub data Wiring {
  links: List<Link>,
  feeds: Map<End, Feed>,
  faults: List<Link>,  // Each closes an uninsulated reversing loop.
  visits: Map<End, Visit<End>>,
}

// `touching` has the pairs of ends whose rails meet without a joint, and so without insulation.
pub fn Wiring.of(railway: Railway, touching: [(End, End)] = []) -> Wiring {
  claim if result.faults.is_empty() { has_no_uninsulated_reversing_loop(railway) }

  links = links_of(railway, touching)
  visits = forest.span(ends_of(railway), links.map(link => (link.from, link.to)))
  feeds = feeds_along(visits, links)
  faults = links.filter(link => not link.is_sound(feeds))
  prove if faults.is_empty() { has_no_uninsulated_reversing_loop(railway) } by {
    sound_links_never_reverse(railway, links, feeds)
  }

  Wiring { links, feeds, faults, visits }
}

// The same districts, with other polarities. From the lowest rank up, each link's rails match
// unless it closes a reversing loop.
pub fn Wiring.matched_in_order(self, rank: fn(Link) -> Int) -> Wiring {
  links = @links.sorted_by(link => (link.insulated, rank(link)))
  visits = forest.span(@feeds.keys(), links.map(link => (link.from, link.to)))
  var feeds = feeds_along(visits, links)
  for end, edit feed in feeds { feed.district = @feeds[end].district }
  Wiring { links, feeds, faults: @faults, visits }
}

// The modules around the loop that this link closes.
pub fn Wiring.loop_through(self, link: Link) -> List<Text> {
  Set.of(forest.path(@visits, link.to, link.from).map(end => end.module)).keys()
}

fn ends_of(railway: Railway) -> List<End> {
  var ends = List<End>()
  for id, module in railway.modules {
    for end in module.ends.keys() + module.buffers { ends.push(End { module: id, end }) }
  }

  ends
}

// The gaps come last, so that the forest crosses one only to reach another district.
fn links_of(railway: Railway, touching: [(End, End)]) -> List<Link> {
  claim covers(result, railway)

  joints =
    railway.joints.map(joint => Link { from: joint.from, to: joint.to, insulated: joint.insulated })
  live_tracks(railway)
    + joints.filter(link => not link.insulated)
    + touching.map(((from, to)) => Link { from, to, insulated: false })
    + joints.filter(link => link.insulated)
}

fn live_tracks(railway: Railway) -> List<Link> {
  claim every from: End, to: End {
    if has_live_track(railway, from, to) { result.has(Link { from, to, insulated: false }) }
  }

  var links = List<Link>()
  for id, module in railway.modules {
    invariant every from: End, to: End {
      if has_live_track(railway, from, to) and not _rest.has(from.module) {
        links.has(Link { from, to, insulated: false })
      }
    }

    links += module.tracks.filter(track => not track.has_reverser).map(track => Link {
      from: End { module: id, end: track.from },
      to: End { module: id, end: track.to },
      insulated: false,
    })
  }

  links
}

fn feeds_along(visits: Map<End, Visit<End>>, links: [Link]) -> Map<End, Feed> {
  var feeds = Map<End, Feed>(), districts = 0
  for end, visit in visits {
    var feed = Feed { district: districts + 1, left_rail_positive: true }
    if visit.via is some((previous, index)) {
      feed = feeds[previous].swapped()
      if links[index].insulated { feed.district = districts + 1 }
    }

    districts = max(districts, feed.district)
    feeds[end] = feed
  }

  feeds
}

// Rails that touch have to match. Across a gap they may differ, if they're in different districts,
// since a reverser can then swap one side.
fn Link.is_sound(self, feeds: Map<End, Feed>) -> Bool {
  (from, to) = (feeds[@from], feeds[@to])
  to == from.swapped() or (@insulated and to.district != from.district)
}

// Whether opposite rails meet here.
pub fn Link.reverses(self, feeds: Map<End, Feed>) -> Bool {
  feeds[@from].left_rail_positive == feeds[@to].left_rail_positive
}

// ## Why nothing is missed

spec fn covers(links: [Link], railway: Railway) -> Bool {
  every a: End, b: End, may_be_insulated: Bool {
    if are_linked(railway, a, b, may_be_insulated) {
      any link in links {
        (may_be_insulated or not link.insulated)
          and ((link.from == a and link.to == b) or (link.from == b and link.to == a))
      }
    }
  }
}

proof fn sound_links_never_reverse(railway: Railway, links: [Link], feeds: Map<End, Feed>) {
  require covers(links, railway), are_sound(links, feeds)
  claim has_no_uninsulated_reversing_loop(railway)

  prove every ends: List<End> { not is_uninsulated_reversing_loop(railway, ends) } by {
    if is_uninsulated_reversing_loop(railway, ends) {
      rails_alternate(railway, links, feeds, ends, ends.size - 1)
    }
  }
}

spec fn are_sound(links: [Link], feeds: Map<End, Feed>) -> Bool {
  every link in links {
    feeds.has(link.from) and feeds.has(link.to) and link.is_sound(feeds)
  }
}

// Along live links the district stays the same, and the rails swap at each step.
proof fn rails_alternate(
  railway: Railway,
  links: [Link],
  feeds: Map<End, Feed>,
  ends: [End],
  steps: Int,
) {
  require covers(links, railway), are_sound(links, feeds), is_live_route(railway, ends)
  require 0 <= steps < ends.size, feeds.has(ends[0])
  claim feeds.get(ends[steps])
    == if steps % 2 == 0 { feeds[ends[0]] } else { feeds[ends[0]].swapped() }

  if steps > 0 { rails_alternate(railway, links, feeds, ends, steps - 1) }
}
