import ./samples { march }

const two_marches = """
  clearance 1
  section flute 1
  start Pair
  flute 0 0 Ann
  flute 4 0 Bob
  march 8 to Forward
  flute 4 8
  flute 0 8
  march 8 to Crossed
  flute 4 16 Ann
  flute 0 16
  """

test "each march begins where the last one ended" {
  marches = plan_show(chart.parse(two_marches))
  expect marches.map(each => (each.from_title, each.to_title))
    == [("Pair", "Forward"), ("Forward", "Crossed")]
  expect marches[0].outcome.repaired.plan.move_of(0) == march((0, 0), (0, 8000))
  expect marches[1].outcome.repaired.plan.move_of(0) == march((0, 8000), (4000, 16_000))
}

test "a pin is kept even if it causes trouble, and then the march isn't clean" {
  marches = plan_show(chart.parse(two_marches))
  expect marches.map(each => each.outcome.is_clean()) == [true, false]
  expect marches[1].outcome.repaired.close_passes.size == 1
  expect players_over_limit(marches[1].outcome.repaired.plan) == [0, 1]
}

test "either kind of trouble is enough" {
  (before, after) = each(("clearance 1", "clearance 0"), ("flute 1", "flute 2"))
  marches = plan_show(chart.parse(two_marches.replace(before, after)))
  expect not marches[1].outcome.is_clean()
}

// The gentlest repair sends Ann a long way. Only then can she trade with Bob, who has little to do.
const long_way_round = """
  clearance 1
  section flute 1
  start Before
  flute 2 7 Ann
  flute 7 6 Bob
  flute 1 2 Cy
  flute 1 1 Dee
  march 8 to After
  flute 5 2
  flute 3 4
  flute 4 2
  flute 6 6
  """

test "a stride that a repair lengthened is shortened again if there's a clear way" {
  outcome = plan_show(chart.parse(long_way_round))[0].outcome
  expect outcome.is_clean() and outcome.repaired.strides == [516, 560, 354, 396]
  expect outcome.exchanges.size == 2
}
