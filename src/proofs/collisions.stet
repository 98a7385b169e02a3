// Why changing one player's move only changes the count by the pairs that they're in.
part of collisions

proof fn one_player_accounts_for(moves: [Move], player: Int, clearance: Int) {
  require 0 <= player < moves.size
  claim collision_count(moves, clearance)
    == collision_count(moves.without(player), clearance)
      + collisions_with(moves[player], moves[..player], clearance)
      + collisions_with(moves[player], moves[player + 1..], clearance)

  if player > 0 {
    spec rest = moves[1..]
    one_player_accounts_for(rest, player - 1, clearance)

    // Their pair with the first player is counted from the first player's side.
    closeness_is_mutual(moves[0], moves[player], clearance)
    prove moves[..player] == [moves[0]] + rest[..player - 1]
    prove moves[player + 1..] == rest[player..]
    prove collisions_with(moves[0], rest, clearance)
      == collisions_with(moves[0], rest.without(player - 1), clearance)
        + Int(are_ever_close(moves[0], moves[player], clearance))
  }
}
