import ./samples { Entry, straight, transition_of }

// The first two players meet head on, and the third is well clear of them.
fn head_on() -> Plan {
  moves = [straight((0, 0), (80, 0)), straight((80, 3), (0, 3)), straight((0, 50), (30, 90))]
  transition = transition_of(moves.map(move => Entry { move, is_pinned: true }), clearance: 5)
  Plan.by_section(transition, _ => [])
}

test "a plan's strides and near collisions are measured" {
  measured = Measured.of(head_on())
  expect measured.strides == [80, 80, 50]
  expect measured.near_collisions
    == [NearCollision { first: 0, second: 1, gap: 3, tenths_of_counts: 5 }]
}

test "a near collision that the C module misses, repeats or makes up is noticed" {
  real = NearCollision { first: 0, second: 1, gap: 3, tenths_of_counts: 5 }
  answers: List<List<NearCollision>> = [
    [],
    [real, real],
    [real, NearCollision { ..real, second: 2 }],
  ]
  Drill.near_collisions.answer_next(answers[each(0..3)])
  expect Measured.of(head_on()) fails FailedCheck.wrong_near_collisions
}

test "a stride that the C module gets wrong, leaves out or makes up is noticed" {
  answers: List<List<Size>> = [
    [79, 80, 50],
    [80, 80, 51],
    [80, 0, 50],
    [1 << 56, 80, 50],
    [80, 80],
    [80, 80, 50, 0],
  ]
  Drill.strides.answer_next(answers[each(0..6)])
  expect Measured.of(head_on()) fails FailedCheck.wrong_strides
}

test "a gap or a count that the C module gets wrong is noticed" {
  (gap, tenths_of_counts) = each((2, 5), (4, 5), (max_length, 5), (3, 4), (3, 6), (3, 1 << 56))
  Drill.near_collisions.answer_next([NearCollision { first: 0, second: 1, gap, tenths_of_counts }])
  expect Measured.of(head_on()) fails FailedCheck.wrong_approach
}
