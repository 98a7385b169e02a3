// Why changing one player's move only changes the count by the pairs that they're in, and why one
// distance settles whether an exchange makes a near collision closer.
part of near_collisions

proof fn one_player_accounts_for(moves: [Move], player: Int, clearance: Int) {
  require 0 <= player < moves.size
  claim near_collision_count(moves, clearance)
    == near_collision_count(moves.without(player), clearance)
      + near_collisions_with(moves[player], moves[..player], clearance)
      + near_collisions_with(moves[player], moves[player + 1..], clearance)

  if player > 0 {
    spec rest = moves[1..]
    one_player_accounts_for(rest, player - 1, clearance)

    // Their pair with the first player is counted from the first player's side.
    closeness_is_mutual(moves[0], moves[player], clearance)
    prove near_collisions_with(moves[0], rest, clearance)
      == near_collisions_with(moves[0], rest.without(player - 1), clearance)
        + Int(are_ever_close(moves[0], moves[player], clearance))
  }
}

// Taking two players away removes no more pairs than the two are in, and adds none.
proof fn two_players_account_for(moves: [Move], first: Int, second: Int, clearance: Int) {
  require 0 <= first < second < moves.size

  spec all = near_collision_count(moves, clearance)
  spec others = near_collision_count(moves.without(second).without(first), clearance)
  claim others <= all
  claim if near_collision_count(moves.without(first), clearance) == all
      and near_collision_count(moves.without(second), clearance) == all {
    others == all
  }

  spec rest = moves.without(second)
  one_player_accounts_for(moves, first, clearance)
  one_player_accounts_for(moves, second, clearance)
  one_player_accounts_for(rest, first, clearance)
  prove rest[..first] == moves[..first]
  prove rest[first + 1..] == moves[first + 1..].without(second - first - 1)
  prove near_collisions_with(moves[first], rest[first + 1..], clearance)
    <= near_collisions_with(moves[first], moves[first + 1..], clearance)
}

pub proof fn coming_within_grows(moves: [Move], player: Int, near: Int, far: Int) {
  require 0 <= player < moves.size
  claim if 0 <= near <= far and comes_within(moves, player, near) {
    comes_within(moves, player, far)
  }
}

// It's enough to try one distance, which is the smallest gap that the two players have now.
proof fn one_gap_decides(moves: [Move], first: Int, second: Int, gap: Int, clearance: Int) {
  require 0 <= first < second < moves.size, 0 <= gap <= clearance
  require gap == clearance
    or comes_within(moves, first, gap + 1)
    or comes_within(moves, second, gap + 1)

  spec after = traded(moves, first, second)
  claim if not comes_within(after, first, gap) and not comes_within(after, second, gap) {
    is_no_closer(moves, first, second, clearance)
  }

  if not comes_within(after, first, gap) and not comes_within(after, second, gap) {
    prove every distance in 0..=clearance {
      if comes_within(after, first, distance) or comes_within(after, second, distance) {
        comes_within(moves, first, distance) or comes_within(moves, second, distance)
      }
    } by {
      // Neither would come within a distance up to the gap, and one already comes within any other.
      coming_within_grows(after, first, distance, gap)
      coming_within_grows(after, second, distance, gap)
      coming_within_grows(moves, first, gap + 1, distance)
      coming_within_grows(moves, second, gap + 1, distance)
    }
  }
}
