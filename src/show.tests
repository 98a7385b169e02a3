import ./charts { long_way_round, march_to, opener, three_brushes }
import ./limits { players_over_limit }
import ./samples { straight }
import ./trouble { is_safe }

fn plan_chart(text: Str) -> List<March> { plan_show(chart.parse(text)) }

// Ann's pin makes the two cross, and takes both past their limit.
fn two_marches(clearance: Str = "1", flute_limit: Str = "1") -> Text {
  opener(["flute 0 0 Ann", "flute 4 0 Bob"], clearance, sections: ["flute {flute_limit}"])
    + march_to("Forward", ["flute 4 8", "flute 0 8"])
    + march_to("Crossed", ["flute 4 16 Ann", "flute 0 16"])
}

test "each march begins where the last one ended" {
  marches = plan_chart(two_marches())
  expect marches.map(each => (each.from_title, each.to_title))
    == [("Opener", "Forward"), ("Forward", "Crossed")]
  expect marches[0].outcome.repaired.plan.move_of(0) == straight((0, 0), (0, 8000))
  expect marches[1].outcome.repaired.plan.move_of(0) == straight((0, 8000), (4000, 16_000))
}

test "a pin is kept even if it causes trouble, and then the march isn't safe" {
  marches = plan_chart(two_marches())
  expect marches.map(each => is_safe(each.outcome.marched)) == [true, false]
  expect marches[1].outcome.repaired.near_collisions.size == 1
  expect players_over_limit(marches[1].outcome.repaired) == [0, 1]
}

test "either kind of trouble is enough" {
  marches = plan_chart(each(two_marches(clearance: "0"), two_marches(flute_limit: "2")))
  expect not is_safe(marches[1].outcome.marched)
}

test "a stride that a repair lengthened is shortened again if there's a clear way" {
  outcome = plan_chart(long_way_round())[0].outcome
  expect is_safe(outcome.marched) and outcome.repaired.strides == [516, 560, 354, 396]
  expect outcome.exchanges.size == 2
}

fn plan_march(clearance: Str, players: [Str], spots: [Str]) -> March {
  plan_chart(opener(players, clearance) + march_to("Second", spots))[0]
}

// Each near collision is two players, their gap, and when it is in tenths of a count.
fn expect_repaired(
  march: March,
  exchanges: Size,
  spot_of: [Size],
  collisions: [(Int, Int, Int, Int)],
) {
  repaired = march.outcome.repaired
  expect march.outcome.exchanges.size == exchanges and repaired.plan.spot_of == spot_of
  expect collisions == repaired.near_collisions.map(
    collision => (
      Int(collision.first),
      Int(collision.second),
      Int(collision.gap),
      Int(collision.tenths_of_counts),
    )
  )
}

test "a closer near collision between two other players excuses nothing" {
  head_on = three_brushes(["drum 20 0 Gus", "drum 24 0 Hal"], ["drum 24 0 Gus", "drum 20 0 Hal"])
  planned = plan_chart(head_on)[0]
  collisions = [(0, 1, 707, 20), (0, 2, 632, 32), (1, 2, 707, 40), (3, 4, 0, 40)]
  expect_repaired(planned, exchanges: 0, spot_of: [1, 0, 2, 3, 4], collisions: collisions)
}

test "when the gentlest exchange is ruled out, the next is tried" {
  // Exchanging Cy and Dee would take Ann and Cy from 0.468 to 0.171.
  planned = plan_march(
    "0.75",
    ["flute 3 1 Ann", "tuba 0 1 Bob", "tuba 1 2 Cy", "tuba 3 0 Dee"],
    ["flute 2 5", "tuba 5 3", "tuba 5 2", "tuba 0 2"],
  )
  expect_repaired(planned, exchanges: 1, spot_of: [0, 2, 3, 1], collisions: [])
}

test "a near collision that's only a little closer rules an exchange out" {
  // The exchange would leave just Ann and Cy, at 0.171.
  planned = plan_march(
    "0.75",
    ["flute 2 0 Ann", "flute 0 0 Bob", "tuba 0 1 Cy"],
    ["flute 0 2", "flute 0 1", "tuba 3 0"],
  )
  collisions = [(0, 2, 185, 33), (1, 2, 707, 13)]
  expect_repaired(planned, exchanges: 0, spot_of: [1, 0, 2], collisions: collisions)
}

test "an exchange may leave an equal gap" {
  // As matched, Ann passes both of the others at 0.707.
  planned = plan_march(
    "1",
    ["flute 0 2 Ann", "flute 0 3 Bob", "tuba 2 3 Cy"],
    ["flute 2 2", "flute 1 2", "tuba 1 0"],
  )
  expect_repaired(planned, exchanges: 1, spot_of: [1, 0, 2], collisions: [(0, 1, 707, 40)])
}

test "it's the smallest gap of the two players together that counts" {
  // As matched, Cy passes Ann at 0.707 and Bob at 0.632.
  planned = plan_march(
    "1",
    ["flute 3 1 Ann", "flute 1 4 Bob", "tuba 0 3 Cy"],
    ["flute 2 2", "flute 4 3", "tuba 4 2"],
  )
  expect_repaired(planned, exchanges: 1, spot_of: [0, 1, 2], collisions: [(0, 2, 742, 52)])
}

test "an exchange may make a new near collision that's no closer" {
  // As matched, Ann passes Bob at 0.994 and Cy at 0.100, and those two are clear of each other.
  planned = plan_march(
    "1",
    ["flute 1.5 2.5 Ann", "flute 3 3 Bob", "tuba 3 1.5 Cy"],
    ["flute 3 0", "flute 0.5 2", "tuba 2.5 0.5"],
  )
  expect_repaired(planned, exchanges: 1, spot_of: [1, 0, 2], collisions: [(1, 2, 363, 56)])
}

test "gaps are compared as they're printed" {
  players: List<Str> = ["flute 0 2 Ann", "flute 0.5 0.5 Bob"]
  spots: List<Str> = ["flute 3.5 2.5", "flute 3 3", "tuba 0 0"]

  // The exchange takes the closest near collision from 0.2236 to 0.2234.
  allowed = plan_march("1", players + ["tuba 1.499 4 Cy"], spots)
  kept = [(0, 1, 707, 80), (0, 2, 223, 30)]
  expect_repaired(allowed, exchanges: 1, spot_of: [1, 0, 2], collisions: kept)

  // Here it would take it to 0.2229.
  refused = plan_march("1", players + ["tuba 1.5 4 Cy"], spots)
  collisions = [(0, 1, 223, 56), (0, 2, 483, 29), (1, 2, 982, 37)]
  expect_repaired(refused, exchanges: 0, spot_of: [0, 1, 2], collisions: collisions)
}

test "the march after a ruled-out exchange begins where the players were matched" {
  marches = plan_chart(three_brushes() + march_to("Third", ["flute 3 5", "flute 1 4", "tuba 3 4"]))
  expect_repaired(marches[1], exchanges: 0, spot_of: [1, 0, 2], collisions: [])
  expect marches[1].outcome.repaired.plan.move_of(0) == straight((1000, 0), (1000, 4000))
}
