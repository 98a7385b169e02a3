// Ways for the tests to build their inputs, and slow, plain ways to measure the answers.
import random
import ./geometry { Coordinate, Length, Move, Point, pass_too_close }
import ./transition { Player, Section, Spot, Transition }

pub fn point(x: Coordinate, y: Coordinate) -> Point { Point { x, y } }

pub fn straight(from: (Coordinate, Coordinate), to: (Coordinate, Coordinate)) -> Move {
  Move { from: point(from.0, from.1), to: point(to.0, to.1) }
}

pub fn bent(
  from: (Coordinate, Coordinate),
  via: (Coordinate, Coordinate),
  to: (Coordinate, Coordinate),
) -> Move {
  Move { ..straight(from, to), via: point(via.0, via.1) }
}

// On a grid this small, generated moves often tie, touch and share a spot.
pub type Near = Int where -4 <= it <= 4
pub data SmallMove { from: (Near, Near), to: (Near, Near), via: (Near, Near)? }

pub fn SmallMove.full(self) -> Move {
  Move { ..straight((@from.0, @from.1), (@to.0, @to.1)), via: @via.map(via => point(via.0, via.1)) }
}

// One player, and one spot in the same section, which is theirs if it's pinned.
pub data Entry { section: Text = "trumpet", move: Move, is_pinned: Bool = false }

// A transition of one count, so that a stride is as long as its move.
pub fn transition_of(
  entries: [Entry],
  stride_limit: Length = 1000,
  clearance: Length = 0,
) -> Transition {
  var players = List<Player>(), spots = List<Spot>()
  for index, entry in entries {
    section = Section { name: entry.section, stride_limit }
    pinned_player: Size? = if entry.is_pinned { index } else { none }
    players.push(Player { name: "P{index}", section, at: entry.move.from })
    spots.push(Spot { section, at: entry.move.to, pinned_player })
  }

  Transition { players, vias: entries.map(entry => entry.move.via), spots, counts: 1, clearance }
}

// Three players in a file, who all have to move 10 to the right.
pub fn file_of_three() -> List<Entry> {
  [20, 10, 0].map(x => Entry { move: straight((x, 0), (x + 10, 0)) })
}

// Every order of the numbers below `size`, for tests that try all the possible answers.
pub fn permutations(size: Size) -> List<List<Size>> {
  var orders: List<List<Size>> = [[]]
  for next in 0..size {
    orders =
      orders.flat_map(order => List.filled_by(next + 1, at => order[..at] + [next] + order[at..]))
  }

  orders
}

// Players in two sections, a few of them pinned, on a square grid that's `width` across.
fn random_entries(edit rng: random.Rng, count: Size, width: Length) -> List<Entry> {
  List.filled_by(count, _ => Entry {
    section: if rng.below(4) == 0 { "tuba" } else { "trumpet" },
    move: straight((rng.below(width), rng.below(width)), (rng.below(width), rng.below(width))),
    is_pinned: rng.below(5) == 0,
  })
}

// Up to six players, so that every way to fill the spots can be tried, with tight limits.
pub fn small_band(seed: u64) -> Transition {
  var rng = random.new(seed)
  count = rng.below(7)
  entries = random_entries(edit rng, count, width: 9)
  transition_of(entries, stride_limit: rng.below(12), clearance: rng.below(4))
}

// Enough players in each other's way that a repair usually takes several exchanges.
pub fn crowded_band(seed: u64) -> Transition {
  var rng = random.new(seed)
  entries = random_entries(edit rng, 18, width: 100)
  transition_of(entries, stride_limit: 50 + rng.below(80), clearance: 10)
}

// The same, but each pinned player has a halfway point.
pub fn band_with_vias(seed: u64) -> Transition {
  var rng = random.new(seed), band = crowded_band(seed)
  for player in band.spots.filter_map(spot => spot.pinned_player) {
    band.vias[player] = point(rng.below(100), rng.below(100))
  }

  band
}

// The same band, on a march whose own limit is from half to one and a half times its instruments'.
pub fn with_limit(band: Transition, seed: u64) -> Transition {
  var rng = random.new(seed)
  usual = band.players[0].section.stride_limit
  Transition { ..band, limit: usual / 2 + rng.below(usual + 1) }
}

// Of a section's unpinned players, so that a long pinned move can't hide a bad one. Their paths are
// straight.
pub fn longest_free_squared_span(transition: Transition, spot_of: [Size], section: Str) -> Int {
  var longest = 0
  for player, index in spot_of {
    spot = transition.spots[index]
    if spot.section.name != section or spot.pinned_player is not none { continue }
    from = transition.players[player].at
    longest = max(longest, (spot.at.x - from.x).pow(2) + (spot.at.y - from.y).pow(2))
  }

  longest
}

// The gap of each near collision that the player is in, rounded down.
pub fn gaps_of(moves: [Move], player: Size, clearance: Length) -> List<Int> {
  var gaps = List<Int>()
  for other, move in moves {
    var gap = clearance
    while other != player and pass_too_close(moves[player], move, gap) { gap -= 1 }
    if gap < clearance { gaps.push(gap) }
  }

  gaps
}
