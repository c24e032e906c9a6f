// How long a train the hall's reversing loops and reversers can take.
//
// A train bridges every gap under it, and a reverser can match only one of them. So each reversing
// loop needs a district in which no train reaches two borders at once.
import ./modules { Module, TrainLength, longest_allowed_train_mm }
import ./pose { Pose }
import ./railway { End, Railway }
import ./runs
import ./wiring { Feed, Link, Wiring }

// A reversing loop, by the gap that closes it, or a module that has a reverser of its own.
type Place = reversing_loop(Link) | module(Text)

// Any train that's longer than `room_mm` is too long for this place.
data Bottleneck { place: Place, room_mm: Size }

// None of this depends on which train is set.
pub type TrainLimits {
  room: Map<Int, Int>,            // by district
  pub readonly roomiest: Wiring,  // Its opposite rails meet where each loop has the most room.
  bottlenecks: List<Bottleneck>,  // tightest first
}
  claim every bottleneck in @bottlenecks { @bottlenecks[0].room_mm <= bottleneck.room_mm }

// This is none while there's an uninsulated reversing loop, which no train can use.
pub fn TrainLimits.of(railway: Railway, wiring: Wiring, in_hall: Map<Text, Pose>) -> TrainLimits? {
  claim (result is none) == not wiring.faults.is_empty()
  claim if result is some(limits) {
    every district: Int {
      not runs.is_cramped(
        railway,
        wiring.feeds,
        district,
        limits.room.get(district) else longest_allowed_train_mm,
      )
    }
  }

  if not wiring.faults.is_empty() { return none }
  room = runs.room_by_district(railway, wiring.feeds, longest_allowed_train_mm)

  // The tightest gaps are matched first, so one that's left to reverse is the roomiest of its loop.
  roomiest = wiring.matched_in_order(link => room_beside(link, room, wiring.feeds))
  loops = roomiest.links
    .filter(link => in_hall.has(link.from.module) and link.reverses(roomiest.feeds))
    .map(link => Bottleneck {
      place: :reversing_loop(link),
      room_mm: room_beside(link, room, wiring.feeds),
    })

  bottlenecks =
    (loops + own_reversers(railway, in_hall.keys())).sorted_by(bottleneck => bottleneck.room_mm)
  TrainLimits { room, roomiest, bottlenecks }
}

// The room on a border's roomier side. Any other link has none.
fn room_beside(link: Link, room: Map<Int, Int>, feeds: Map<End, Feed>) -> Int {
  (from, to) = (feeds[link.from].district, feeds[link.to].district)
  if from == to { 0 } else { max(room[from], room[to]) }
}

// Each module's shortest reverser that a train can run right through.
fn own_reversers(railway: Railway, in_hall: [Text]) -> List<Bottleneck> {
  joined = Set.of(railway.joints.flat_map(joint => [joint.from, joint.to]))
  in_hall.filter_map(id => {
    module = railway.modules[id]
    lengths = module.tracks
      .filter(
        track => track.has_reverser
          and [track.from, track.to].all(end => joined.has(End { module: id, end }))
      )
      .map(track => module.length_of(track))
    Bottleneck { place: :module(id), room_mm: try lengths.min() }
  })
}

pub fn TrainLimits.max_train_mm(self) -> Int {
  tightest = @bottlenecks.first() else return longest_allowed_train_mm
  min(tightest.room_mm, longest_allowed_train_mm)
}

pub fn TrainLimits.cramped_for(self, train_mm: TrainLength) -> Set<Int> {
  claim every district: Int {
    result.has(district) == (@room.get(district) is some(room_mm) and room_mm < train_mm)
  }

  Set.of(@room.keys().filter(district => @room[district] < train_mm))
}

// The modules at each of the first `count` places that this train is too long for.
pub fn TrainLimits.too_tight_for(self, train_mm: TrainLength, count: Size) -> List<List<Text>> {
  claim result.is_empty() == (count == 0 or train_mm <= @max_train_mm())

  @bottlenecks.first_items(count)
    .filter(bottleneck => bottleneck.room_mm < train_mm)
    .map(bottleneck => match bottleneck.place {
      :reversing_loop(link) => @roomiest.loop_through(link)
      :module(id) => [id]
    })
}
