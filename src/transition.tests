import ./samples { Entry, straight, transition_of }

fn mixed_band() -> Transition {
  move = straight((0, 0), (0, 0))
  transition_of([
    Entry { move },
    Entry { move, section: "tuba" },
    Entry { move, is_pinned: true },
    Entry { move },
  ])
}

test "only a section's unpinned players may trade spots" {
  expect mixed_band().allows([0, 1, 2, 3]) and mixed_band().allows([3, 1, 2, 0])
  expect not mixed_band().allows([1, 0, 2, 3])
  expect not mixed_band().allows([2, 1, 0, 3])
}

test "a spot can't be shared, left empty or made up" {
  expect not mixed_band().allows([0, 1, 2, 0])
  expect not mixed_band().allows([0, 1, 2])
  expect not mixed_band().allows([0, 1, 2, 4])
}

test "groups leave out pinned players and their spots" {
  groups = mixed_band().groups()
  expect groups.map(group => group.players) == [[0, 3], [1]]
  expect groups.map(group => group.spots) == [[0, 3], [1]]
}
