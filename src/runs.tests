import random
import ./draws
import ./samples { end, fork_balloon, fork_balloon_joints, railway_of, straight, with_tracks }
import ./train_model
import ./wiring { Wiring }

fn room_at(name: Str, modules: [Module], joints: Str) -> Int {
  railway = railway_of(modules, joints)
  feeds = Wiring.of(railway).feeds
  room_by_district(railway, feeds, 30_000)[feeds[end(name)].district]
}

test "an unmeasured curve counts as its chord, rounded down" {
  expect room_at("3.a", fork_balloon(), fork_balloon_joints("1.a|0.b 6.b|0.c"))
    == 800 + 2 * 1000 + 3 * 1414
}

test "a run outside a district, across other gaps, makes it cramped too" {
  expect room_at("0.a", fork_balloon(), fork_balloon_joints("1.a|0.b 2.a|1.b 3.a|2.b"))
    == 800 + 1414
}

test "a train doesn't turn back at a turnout, an open end or a buffer stop" {
  fork = with_tracks(each("a-b a-c", "a-stop b-stop c-stop"))
  joints = "0.b|1.a 0.c|2.a" + each("", " 0.a-3.a")
  expect room_at("0.a", [fork, straight(), straight(), straight()], joints) == 30_000
}

test "a train can come back by a loop, and take a turnout's other leg" {
  var balloon = with_tracks("a~a")
  balloon.tracks[0].length_mm = 5000
  modules = [samples.turnout(), straight(), straight(), balloon]
  expect room_at("0.a", modules, "0.b|1.a 0.c|2.a 0.a-3.a") == 2000 + 5000 + 1414

  // Coming back to the same border doesn't count.
  expect room_at("1.a", modules, "0.b|1.a 0.c|2.a 0.a-3.a") == 30_000
}

test "a district's room is the longest train for which it isn't cramped" (seed: Int) {
  var rng = random.new(seed)
  railway = draws.short_junctions(edit rng).plan.railway
  (feeds, horizon) = (Wiring.of(railway).feeds, rng.between(0, 30))
  districts = Map.of(feeds.keys(), fed => (fed, feeds[fed].district))
  room = room_by_district(railway, feeds, horizon)
  for district in Set.of(districts.values()) {
    fits = room.get(district) else horizon
    expect fits <= horizon and not train_model.is_cramped(railway, districts, district, fits)
    expect fits == horizon or train_model.is_cramped(railway, districts, district, fits + 1)
  }
}
