import ./samples { straight }

test "tracks run between ends and buffer stops, and no end is without one" {
  ends = straight().ends
  tracks = [Track { from: "a", to: "stop" }, Track { from: "stop", to: "b" }]
  expect tracks_fit(ends, ["stop"], tracks)
  expect not tracks_fit(ends, [], tracks)
  expect not tracks_fit(ends, ["stop"], tracks[..1])
}

fn is_accepted(original: Str, replacement: Str) -> Bool {
  text = json.encode(straight())
  expect text.contains(original)
  json.try_decode<Module>(text.replace(original, replacement)) is not none
}

test "a module is checked as it's read" {
  expect is_accepted(`"heading":180.000`, `"heading":-22.125`)
  expect not is_accepted(`"heading":180.000`, `"heading":361`)
  expect not is_accepted(`"x":1000`, `"x":1000001`)
  expect not is_accepted(`"to":"b"`, `"to":"c"`)
}
