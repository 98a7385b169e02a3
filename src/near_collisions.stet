// Counts the near collisions that one or two players are in, and finds how close they are, so that
// an exchange or a bend can be judged. That's far quicker than counting every pair again.
import ./geometry { Length, Move, are_ever_close, closeness_is_mutual, pass_too_close }
import ./rules { comes_within, near_collision_count, near_collisions_with }

part proofs/near_collisions

// The moves after two players have traded the spots that they march to.
pub spec fn traded(moves: [Move], first: Int, second: Int) -> [Move] {
  moves
    .with_item_at(first, Move { ..moves[first], to: moves[second].to })
    .with_item_at(second, Move { ..moves[second], to: moves[first].to })
}

// Whether the closest near collision that either player is in would be no closer if they traded
// spots. Distances are whole thousandths, so this compares gaps as they're printed.
pub spec fn is_no_closer(moves: [Move], first: Int, second: Int, clearance: Int) -> Bool {
  after = traded(moves, first, second)
  every distance in 0..=clearance {
    if comes_within(after, first, distance) or comes_within(after, second, distance) {
      comes_within(moves, first, distance) or comes_within(moves, second, distance)
    }
  }
}

// Returns how many fewer near collisions there would be if two players traded spots. It's negative
// if there would be more.
pub fn saved_by_exchange(moves: [Move], first: Size, second: Size, clearance: Length) -> Int {
  require first < second < moves.size
  claim result
    == near_collision_count(moves, clearance)
      - near_collision_count(traded(moves, first, second), clearance)

  after = with_traded_spots(moves, first, second)
  var changed = copy moves
  by_first = redirect(edit changed, first, after[first], clearance)
  by_second = redirect(edit changed, second, after[second], clearance)
  by_first + by_second
}

// Whether trading spots would make the closest near collision that either player is in closer.
pub fn brings_closer(moves: [Move], first: Size, second: Size, clearance: Length) -> Bool {
  require first < second < moves.size
  claim result == not is_no_closer(moves, first, second, clearance)

  first_gap = smallest_gap(moves, first, clearance)
  second_gap = smallest_gap(moves, second, clearance)
  gap = min(first_gap, second_gap)
  proof coming_within_grows(moves, first, gap, first_gap)
  proof coming_within_grows(moves, second, gap, second_gap)
  changed = with_traded_spots(moves, first, second)
  proof one_gap_decides(moves, first, second, gap, clearance)
  passes_within(changed, first, gap) or passes_within(changed, second, gap)
}

// Whether two players would be in no near collision at all if they traded spots.
pub fn leaves_both_clear(moves: [Move], first: Size, second: Size, clearance: Length) -> Bool {
  require first < second < moves.size
  claim if result {
    near_collision_count(traded(moves, first, second), clearance)
      <= near_collision_count(moves, clearance)
  }

  claim if result { is_no_closer(moves, first, second, clearance) }
  claim result
    == not (comes_within(traded(moves, first, second), first, clearance)
      or comes_within(traded(moves, first, second), second, clearance))

  changed = with_traded_spots(moves, first, second)

  // The pairs among everyone else are as they were.
  prove changed.without(second).without(first) == moves.without(second).without(first)
  proof two_players_account_for(moves, first, second, clearance)
  proof two_players_account_for(changed, first, second, clearance)
  proof one_gap_decides(moves, first, second, clearance, clearance)
  near_collisions_of(changed, first, clearance) == 0
    and near_collisions_of(changed, second, clearance) == 0
}

fn with_traded_spots(moves: [Move], first: Size, second: Size) -> List<Move> {
  require first < second < moves.size
  claim result == traded(moves, first, second)

  var changed = copy moves
  changed[first].to = moves[second].to
  changed[second].to = moves[first].to
  changed
}

// Returns the smallest gap of the player's near collisions, rounded down, or the clearance if there
// are none. It's a binary search.
pub fn smallest_gap(moves: [Move], player: Size, clearance: Length) -> Length {
  require player < moves.size
  claim result <= clearance and not comes_within(moves, player, result)
  claim result == clearance or comes_within(moves, player, result + 1)

  var low: Length = 0, high = clearance
  while low < high {
    // The gap is between `low` and `high`.
    invariant low <= high <= clearance and not comes_within(moves, player, low)
    invariant high == clearance or comes_within(moves, player, high + 1)

    middle = (low + high + 1) / 2
    if passes_within(moves, player, middle) { high = middle - 1 } else { low = middle }
  }

  low
}

pub fn passes_within(moves: [Move], player: Size, distance: Length) -> Bool {
  require player < moves.size
  claim result == comes_within(moves, player, distance)

  any other in 0..moves.size {
    other != player and pass_too_close(moves[player], moves[other], distance)
  }
}

// Gives one player another move, and returns how many fewer near collisions that leaves.
fn redirect(edit moves: List<Move>, player: Size, move: Move, clearance: Length) -> Int {
  require player < moves.size
  claim moves == (old moves).with_item_at(player, move)
  claim result
    == near_collision_count(old moves, clearance) - near_collision_count(moves, clearance)

  before = near_collisions_of(moves, player, clearance)
  moves[player] = move
  before - near_collisions_of(moves, player, clearance)
}

// Returns how many near collisions the player is in.
pub fn near_collisions_of(moves: [Move], player: Size, clearance: Length) -> Int {
  require player < moves.size
  claim result
    == near_collision_count(moves, clearance)
      - near_collision_count(moves.without(player), clearance)
  claim (result > 0) == comes_within(moves, player, clearance)

  proof one_player_accounts_for(moves, player, clearance)
  count_close(moves[player], moves[..player], clearance)
    + count_close(moves[player], moves[player + 1..], clearance)
}

fn count_close(move: Move, others: [Move], clearance: Length) -> Int {
  claim result == near_collisions_with(move, others, clearance)

  others.count(other => pass_too_close(move, other, clearance))
}
