// The room that a layout has to fit in.
import json { Json }
import ./modules { Label }
import ./polygon { Polygon }

pub type Obstacles = Map<Label, Polygon> where it.size <= 64, "can have at most 64 obstacles"
pub data Hall is Json { walls: Polygon, obstacles: Obstacles = Map() }
