// Why the search's tests make a bend sound, and why a sound bend brings nobody closer.
part of bends

proof fn point_is_sound(
  transition: Transition,
  before: [Move],
  bend: Bend,
  after: [Move],
  gap: Int,
) {
  spec player = bend.player
  spec clearance = transition.clearance

  require player < before.size, player < transition.players.size
  require after == before.with_item_at(player, Move { ..before[player], via: bend.via })
  require before[player].via is none, before[player].from != before[player].to
  require is_within_limit(transition, player, after[player])
  require near_collision_count(after, clearance)
      - near_collision_count(after.without(player), clearance)
    < near_collision_count(before, clearance)
      - near_collision_count(before.without(player), clearance)
  require gap >= 0, not comes_within(after, player, gap)
  require gap == clearance or comes_within(before, player, gap + 1)

  claim is_sound(transition, before, bend)

  // The pairs among everyone else are as they were.
  prove after.without(player) == before.without(player)
  prove every distance in 0..=clearance {
    if comes_within(after, player, distance) { comes_within(before, player, distance) }
  } by {
    // The bent path comes within no distance up to the gap, and the straight one within any other.
    coming_within_grows(after, player, distance, gap)
    coming_within_grows(before, player, gap + 1, distance)
  }
}

// A near collision either involves the player, or is as it was.
proof fn bend_brings_nobody_closer(transition: Transition, before: [Move], bend: Bend) {
  require is_sound(transition, before, bend)

  spec after = before.with_item_at(bend.player, Move { ..before[bend.player], via: bend.via })
  claim every distance in 0..=transition.clearance {
    if anyone_comes_within(after, distance) { anyone_comes_within(before, distance) }
  } by {
    prove every a in 0..after.size {
      every b in 0..after.size {
        if a != b and are_ever_close(after[a], after[b], distance) {
          anyone_comes_within(before, distance)
        }
      }
    } by {
      closeness_is_mutual(after[a], after[b], distance)
    }
  }
}
