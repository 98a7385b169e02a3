// Why runs of sound exchanges can be joined, and why they make no march's closest near collision
// closer.
part of repair

proof fn runs_join(
  start: [Move],
  earlier: [Exchange],
  middle: [Move],
  later: [Exchange],
  end: [Move],
  clearance: Int,
) {
  require is_sound_run(start, earlier, middle, clearance)
  require is_sound_run(middle, later, end, clearance)
  claim is_sound_run(start, earlier + later, end, clearance)

  if earlier.first() is some(exchange) {
    spec next = near_collisions.traded(start, exchange.first, exchange.second)
    runs_join(next, earlier[1..], middle, later, end, clearance)
  }
}

proof fn repairs_join(
  start: Plan,
  earlier: [Exchange],
  middle: Plan,
  later: [Exchange],
  end: Plan,
) {
  require leads_soundly(start, earlier, middle), leads_soundly(middle, later, end)
  require middle.transition == start.transition
  claim leads_soundly(start, earlier + later, end)

  runs_join(routes(start), earlier, routes(middle), later, routes(end), start.transition.clearance)
}

// A near collision either involves one of the two players, or is as it was.
proof fn exchange_brings_nobody_closer(
  moves: [Move],
  exchange: Exchange,
  distance: Int,
  clearance: Int,
) {
  require is_sound(moves, exchange, clearance), 0 <= distance <= clearance

  spec after = near_collisions.traded(moves, exchange.first, exchange.second)
  claim if anyone_comes_within(after, distance) { anyone_comes_within(moves, distance) }

  prove every a in 0..moves.size {
    every b in 0..moves.size {
      if a != b and are_ever_close(after[a], after[b], distance) {
        anyone_comes_within(moves, distance)
      }
    }
  } by {
    closeness_is_mutual(after[a], after[b], distance)
  }
}
