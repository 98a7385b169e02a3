import ./samples {
  Entry, file_of_three, longest_free_squared_span, permutations, small_band, straight,
  transition_of,
}

test "a file shuffles along, and nobody sprints" {
  expect shortest_strides(transition_of(file_of_three())).spot_of == [0, 1, 2]
}

test "it agrees with trying every way to fill the spots" (seed: u64) {
  transition = small_band(seed)
  plan = shortest_strides(transition)
  rivals = permutations(transition.players.size).filter(rival => transition.allows(rival))
  for section in ["trumpet", "tuba"] {
    expect rivals.map(rival => longest_free_squared_span(transition, rival, section)).min()
      == longest_free_squared_span(transition, plan.spot_of, section)
  }
}

test "wrong distances from the C module can't pass off a worse plan" {
  // These make the old rule's answer look free, or look like the best that's possible.
  cost = each(0, 900)
  Drill.squared_distances.answer_next([999, cost, 999, 999, 999, cost, cost, 999, 999])
  expect shortest_strides(transition_of(file_of_three())) fails FailedCheck.not_shortest
}

test "a crowd can't count a player twice" {
  transition = transition_of(file_of_three())
  section = transition.players[0].section
  expect Crowd { section, players: [2], squared_distance: 100 }.is_genuine(transition)
  expect not Crowd { section, players: [2, 2], squared_distance: 101 }.is_genuine(transition)
}

test "a crowd is all from its own section" {
  section = Section { name: "tuba", stride_limit: 1000 }
  expect not Crowd { section, players: [2], squared_distance: 100 }.is_genuine(
    transition_of(file_of_three())
  )
}

test "a long pinned move can't excuse a sprint by someone else" {
  var entries = file_of_three()
  entries.push(Entry { move: straight((0, 500), (900, 500)), is_pinned: true })
  transition = transition_of(entries)
  expect shortest_strides(transition).spot_of == [0, 1, 2, 3]

  // The pinned player is further from every spot than the sprint is long.
  with_sprint = Plan.by_section(transition, _ => [1, 2, 0])
  crowd = Crowd { section: transition.players[3].section, players: [3], squared_distance: 900 }
  expect not is_shown_shortest(with_sprint, [crowd])
}
