// What's still wrong with a planned march, for the exit code and the sheet.
import ./drill { NearCollision }
import ./geometry { are_ever_close }
import ./limits { players_over_limit }
import ./measured { Measured }
import ./rules { stand_too_close }
import ./show { March }

// Whether the band can march it as it is.
pub fn is_safe(measured: Measured) -> Bool {
  claim result == rules.is_safe(measured.plan.transition, measured.moves)

  // The first pair on the list is what makes it unsafe.
  prove if measured.near_collisions.first() is some(NearCollision { first, second, .. }) {
    moves = measured.moves
    first < second < moves.size
      and are_ever_close(moves[first], moves[second], measured.plan.transition.clearance)
  }

  measured.near_collisions.is_empty() and players_over_limit(measured).is_empty()
}

// Returns the titles of the pictures in which the near collision's two players stand too close.
pub fn tight_pictures(march: March, collision: NearCollision) -> List<Text> {
  require collision.first < collision.second < march.outcome.marched.moves.size

  spec first = march.outcome.marched.moves[collision.first]
  spec second = march.outcome.marched.moves[collision.second]
  spec allowed = march.outcome.marched.plan.transition.clearance
  spec at_start = stand_too_close(first.from, second.from, allowed)
  spec at_end = stand_too_close(first.to, second.to, allowed)
  claim match (at_start, at_end) {
    (false, false) => result == []
    (true, false) => result == [march.from_title]
    (false, true) => result == [march.to_title]
    (true, true) => result == [march.from_title, march.to_title]
  }

  marched = march.outcome.marched
  (a, b) = (marched.moves[collision.first], marched.moves[collision.second])
  clearance = marched.plan.transition.clearance
  var titles = List<Text>()
  if a.from.is_too_close(b.from, clearance) { titles.push(march.from_title) }
  if a.to.is_too_close(b.to, clearance) { titles.push(march.to_title) }
  titles
}
