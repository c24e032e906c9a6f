// A slow model of the rails that a club wires from an assembly list, for the tests to share.
import ./assembly { Assembly, Step }
import ./layout { Layout }
import ./modules { Track }
import ./railway { End }

pub type Wire = (Text, Text)

// Two ends face each other, along a track or across a joint.
pub fn rails_between(a: End, b: End) -> List<Wire> {
  [("{a} left", "{b} right"), ("{a} right", "{b} left")]
}

// All the metal of a club that has only the list and its modules. One supply feeds every district,
// and those in `swapped` get it through a reverser that has switched over.
pub fn wires_of(assembly: Assembly, layout: Layout, swapped: [Int]) -> List<Wire> {
  var wires = List<Wire>()
  for Step { module, joints, feeds, .. } in assembly.steps {
    for Track {
      from,
      to,
      has_reverser,
      length_mm: _,
    } in layout.plan.railway.modules[module].tracks {
      if not has_reverser {
        wires += rails_between(End { module, end: from }, End { module, end: to })
      }
    }

    for made in joints {
      if not made.insulated { wires += rails_between(made.from, made.to) }
    }

    for label, feed in feeds {
      fed = End { module, end: label }
      (left, right) = if feed.left_rail_positive != swapped.has(feed.district) {
        ("+", "-")
      } else {
        ("-", "+")
      }

      wires += [("{fed} left", left), ("{fed} right", right)]
    }
  }

  wires
}

pub fn shorts(wires: [Wire]) -> Bool {
  var live = Set<Text>.of(["+"]), known = 0
  while known < live.size {
    known = live.size
    for (a, b) in wires {
      if live.has(a) != live.has(b) { live.extend([a, b]) }
    }
  }

  live.has("-")
}

// Every way in which these reversers can be set.
pub fn settings_of(reversers: [Int]) -> List<List<Int>> {
  var settings: List<List<Int>> = [[]]
  for district in reversers { settings += settings.map(swapped => swapped + [district]) }
  settings
}
