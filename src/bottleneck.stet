// Bottleneck matching: give each row of a square table its own column, so that the highest cost
// that's chosen is as low as it can be.
import graph
import ./geometry { SquaredDistance }

pub data Costs { size: Size, cells: List<SquaredDistance> }
  where size >= 1, cells.size == size * size

fn Costs.row(self, row: Size) -> [SquaredDistance] { @cells[row * @size..(row + 1) * @size] }

pub data Bottleneck {
  cost: SquaredDistance,

  // Why no lower cost will do: below it, these rows have too few columns between them.
  crowded_rows: List<Size>,
}

// Matches one row at a time, and raises the bottleneck only when there's no other way to go on.
pub fn Costs.bottleneck(self) -> Bottleneck {
  var bottleneck = Bottleneck { cost: 0, crowded_rows: [0] }
  var row_of = List<Size?>.filled(@size, none)
  for row in 0..@size { @add_row(row, edit row_of, edit bottleneck) }
  bottleneck
}

// The cheapest way to reach a column from the rows that a search has visited. It's from the row
// that holds the column `after`, or from the new row if that's none.
data Reach { cost: SquaredDistance, after: Size? = none, is_visited: Bool = false }

// Finds a chain of rows that can each move to another column, to make room for `new_row`.
fn Costs.add_row(self, new_row: Size, edit row_of: List<Size?>, edit bottleneck: Bottleneck) {
  var reaches = @row(new_row).map(cost => Reach { cost })
  var visited_rows: List<Size> = [new_row]
  var column = next_column(reaches, row_of, bottleneck.cost)
  loop {
    if reaches[column].cost > bottleneck.cost {
      // Every cheaper column is held by a visited row, and the new row holds none.
      bottleneck = Bottleneck { cost: reaches[column].cost, crowded_rows: visited_rows }
    }

    holder = row_of[column] else break
    reaches[column].is_visited = true
    visited_rows.push(holder)
    for other, cost in @row(holder) {
      if not reaches[other].is_visited and cost < reaches[other].cost {
        reaches[other] = Reach { cost, after: column }
      }
    }

    column = next_column(reaches, row_of, bottleneck.cost)
  }

  while reaches[column].after is some(previous) {
    row_of[column] = row_of[previous]
    column = previous
  }

  row_of[column] = new_row
}

// Returns a free column within the bottleneck, which ends the search, or else the cheapest one that
// hasn't been visited.
fn next_column(reaches: [Reach], row_of: [Size?], bottleneck: SquaredDistance) -> Size {
  var cheapest: Size? = none
  for column, reach in reaches {
    if reach.is_visited { continue }
    if reach.cost <= bottleneck and row_of[column] is none { return column }
    if cheapest is some(best) and reaches[best].cost <= reach.cost { continue }
    cheapest = column
  }

  cheapest else panic("a column is free until every row has one")
}

// Returns each row's column, with no cost above `bottleneck`. Many matchings usually manage that,
// and this picks one with the lowest total. With squared distances as costs, that seldom has
// players cut across each other, so there's less to repair.
pub fn Costs.cheapest_within(self, bottleneck: SquaredDistance) -> List<Size> {
  // The solver's costs have 32 bits. They're scaled so that a whole matching within the bottleneck
  // costs less than a single cell above it.
  forbidden = u32.max_value()
  unit = bottleneck / (Int(forbidden) / (@size + 1)) + 1
  scaled = @cells.map(cost => if cost <= bottleneck { u32(cost / unit) } else { forbidden })
  graph.min_cost_assignment(@size, @size, scaled)
    .map(column => Size(column else panic("a square table has a column for every row")))
}
