// Spanning forests. Positions and polarity are both carried outward along one, and each edge that's
// left over closes a loop, where the two sides may disagree.
import graph { UnionFind }

// `via` is the node that this one was reached from, with the index of the edge. A root has none.
pub data Visit<N> { root: N, via: (N, Size)? }

// Visits all that can be reached from each root in turn, skipping a root that has been reached
// already. A node comes after the one that it was reached from.
//
// An edge is left out if earlier edges connect its nodes. So which ones are used doesn't depend on
// the roots, and adding an edge at the end never displaces another.
pub fn span<N: Key + Copy + Owned>(roots: [N], edges: [(N, N)]) -> Map<N, Visit<N>> {
  branches = branches_of(edges)
  var visits = Map<N, Visit<N>>()
  for root in roots {
    var pending: List<(N, Visit<N>)> = [(root, Visit { root, via: none })]
    while pending.pop() is some((node, visit)) {
      if visits.has(node) { continue }
      visits[node] = visit
      for (next, edge) in branches.get(node) else continue {
        pending.push((next, Visit { root, via: (node, edge) }))
      }
    }
  }

  visits
}

// Each node's neighbors in the forest, with the edges that lead to them.
fn branches_of<N: Key + Copy + Owned>(edges: [(N, N)]) -> Map<N, List<(N, Size)>> {
  var numbers = Map<N, Size>(), trees = UnionFind(), branches = Map<N, List<(N, Size)>>()
  for index, (a, b) in edges {
    for node in [a, b] {
      if not numbers.has(node) { numbers[node] = numbers.size }
    }

    if trees.union(numbers[a], numbers[b]) {
      branches.get_or_insert(a, []).push((b, index))
      branches.get_or_insert(b, []).push((a, index))
    }
  }

  branches
}

// The nodes from `from` to `to`, including both. They have to be in the same tree.
pub fn path<N: Key + Copy + Owned>(visits: Map<N, Visit<N>>, from: N, to: N) -> List<N> {
  require visits[from].root == visits[to].root

  var up = path_to_root(visits, from), down = path_to_root(visits, to)
  while up.size > 1 and down.size > 1 and up[up.size - 2] == down[down.size - 2] {
    _ = up.pop()
    _ = down.pop()
  }

  _ = down.pop()  // Both end at the node where they meet.
  up + down.reversed()
}

fn path_to_root<N: Key + Copy + Owned>(visits: Map<N, Visit<N>>, start: N) -> List<N> {
  var nodes: List<N> = [start]
  while visits[nodes[nodes.size - 1]].via is some((parent, _)) { nodes.push(parent) }
  nodes
}
