// Shapes and modules that the tests share.
import ./modules { Angle, Label, Module, Position, Track }
import ./polygon { Millimeters, Point }

pub fn points(pairs: [(Int, Int)]) -> List<Point> { pairs.map(((x, y)) => Point { x, y }) }

pub fn rectangle(left: Int, bottom: Int, right: Int, top: Int) -> List<Point> {
  points([(left, bottom), (right, bottom), (right, top), (left, top)])
}

pub fn at(x: Millimeters, y: Millimeters, heading: Angle) -> Position { Position { x, y, heading } }

pub fn straight(length: Int = 1000) -> Module {
  Module {
    name: "Straight",
    outline: rectangle(0, -200, length, 200),
    ends: Map.of_pairs([("a", at(0, 0, 180)), ("b", at(length, 0, 0))]),
    tracks: [Track { from: "a", to: "b" }],
  }
}
