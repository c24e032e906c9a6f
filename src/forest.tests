const ring_and_pair = [(1, 2), (2, 3), (3, 4), (4, 1), (8, 9)]

test "a ring is cut at its newest edge, whichever node is the root" {
  visits = span([each(1..=4)], ring_and_pair)
  expect visits.keys().sorted() == [1, 2, 3, 4]
  expect path(visits, 4, 1) == [4, 3, 2, 1] and path(visits, 2, 2) == [2]
}

test "a tree's root is the first one that's offered" {
  visits = span([3, 1, 9, 8, 5], ring_and_pair)
  expect [1, 8, 5].map(node => visits[node].root) == [3, 9, 5]
}
