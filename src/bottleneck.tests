import random
import ./samples { permutations }

fn Costs.chosen(self, columns: [Size]) -> List<Int> {
  List.filled_by(@size, row => @cells[row * @size + columns[row]])
}

fn Costs.highest(self, columns: [Size]) -> Int {
  @chosen(columns).max() else panic("there's a row")
}

test "a lower bottleneck wins over a lower total" {
  costs = Costs { size: 2, cells: [0, 6, 6, 9] }
  expect costs.bottleneck().cost == 6 and costs.cheapest_within(6) == [1, 0]
}

test "the bottleneck is exact where the scaled costs can't be told apart" {
  huge = 70_000_000_000_000_000
  costs = Costs { size: 2, cells: [0, huge, huge, huge + 1] }
  expect costs.bottleneck().cost == huge and costs.cheapest_within(huge) == [1, 0]
}

test "it agrees with trying every matching" (seed: u64) {
  var rng = random.new(seed)
  size = 1 + rng.below(6)
  spread = [2, 10, 1000][rng.below(3)]
  costs = Costs { size, cells: List.filled_by(size * size, _ => rng.below(spread)) }
  all = permutations(size)

  bottleneck = costs.bottleneck()
  expect all.map(columns => costs.highest(columns)).min() == bottleneck.cost

  best = all.filter(columns => costs.highest(columns) == bottleneck.cost)
  found = costs.cheapest_within(bottleneck.cost)
  expect best.has(found)
  expect best.map(columns => costs.chosen(columns).sum()).min() == costs.chosen(found).sum()

  for columns in all {
    expect bottleneck.crowded_rows.any(row => costs.chosen(columns)[row] >= bottleneck.cost)
  }
}
