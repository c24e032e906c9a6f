// A track module, as its owner measures it, in coordinates of the owner's choosing.
import json { Json }
import ./polygon { Millimeters, Point, Polygon }

pub type Title = Text where not it.is_blank() and it.char_count() <= 80, "needs 1 to 80 characters"

// The name of an end or a buffer stop.
pub type Label = Text where 1 <= it.size <= 32

pub type Degrees = Decimal(3)
pub type Angle = Degrees where -360 <= it <= 360

// A place and a direction, which is counterclockwise from the x axis.
pub data Position is Json { x: Millimeters, y: Millimeters, heading: Angle }

pub type TrackLength = Int where 1 <= it <= 1_000_000
pub type TrainLength = Int where 0 <= it <= longest_allowed_train_mm

pub const longest_allowed_train_mm = 30_000

// A way that a train can run, between two ends or buffer stops. A turnout is two tracks from one
// end, and a balloon loop is a track from an end to itself. A track that `has_reverser` is cut off
// at both of its ends, and has a polarity reverser of its own.
pub data Track {
  from: Label,
  to: Label,
  has_reverser: Bool = false,
  length_mm: TrackLength? = none,
}

// Where a train that takes this track at `start` comes out, or none if the track isn't there.
pub fn Track.leads_from(self, start: Label) -> Label? {
  if start == @from { @to } else if start == @to { @from } else { none }
}

// Each end's heading points out of the module.
pub type Ends = Map<Label, Position> where 1 <= it.size <= 8, "needs 1 to 8 ends"
pub type Buffers = List<Label> where it.size <= 8, "can have at most 8 buffer stops"
pub type Tracks = List<Track> where it.size <= 32, "can have at most 32 tracks"

pub data Module { name: Title, outline: Polygon, ends: Ends, buffers: Buffers = [], tracks: Tracks }
  where tracks_fit(ends, buffers, tracks),
    "needs a track at each end, and each track has to run between its ends or buffers"

pub Module is Json

const max_overhang_mm = 100

// The first end that lies too far outside the outline. This isn't in Module's `where`, since an
// earlier build may have saved such a module, and it still has to open.
pub fn Module.stray_end(self) -> Label? {
  for label, Position { x, y, .. } in @ends {
    if not Point { x, y }.is_near(@outline, max_overhang_mm) { return label }
  }

  none
}

// The track has to be between two ends, since a buffer stop has no position.
pub fn Module.length_of(self, track: Track) -> Size {
  (from, to) = (@ends[track.from], @ends[track.to])
  (x, y) = (to.x - from.x, to.y - from.y)
  track.length_mm else (x * x + y * y).isqrt()
}

// A track that's left out or misspelled could hide a reversing loop.
fn tracks_fit(ends: Map<Label, Position>, buffers: [Label], tracks: [Track]) -> Bool {
  tracks.all(track => ends.has(track.from) or buffers.has(track.from))
    and tracks.all(track => ends.has(track.to) or buffers.has(track.to))
    and ends.all((name, _) => tracks.any(track => track.from == name or track.to == name))
}
