// The band's change from one picture to the next: where the players stand, and the spots to fill.
// Players and spots are known by their positions in a Transition's lists.
import ./geometry { Counts, Length, Move, Point, SquaredSpan }
import ./rules { can_reach, fills_the_spots, is_within_limit, route, squared_span }

pub data Section { name: Text, stride_limit: Length }
pub data Player { name: Text, section: Section, at: Point }
pub data Spot { section: Section, at: Point, pinned_player: Size? = none }

pub data Transition {
  players: List<Player>,
  vias: List<Point?>,  // each player's halfway point, if the chart gives them one
  spots: List<Spot>,
  counts: Counts,
  clearance: Length,      // No two players should be closer than this.
  limit: Length? = none,  // Nobody's stride should be longer, whatever their instrument.
} where vias.size == players.size

// The stride limit that's in force for the section's players. A march's own only ever lowers it.
pub fn Transition.limit_for(self, section: Section) -> Length {
  limit = @limit else return section.stride_limit
  min(limit, section.stride_limit)
}

pub fn Transition.move(self, player: Size, spot: Size) -> Move {
  claim result == route(self, player, spot)

  Move { from: @players[player].at, to: @spots[spot].at, via: @vias[player] }
}

pub fn Transition.squared_span(self, player: Size, spot: Size) -> SquaredSpan {
  claim result == squared_span(route(self, player, spot))

  @move(player, spot).squared_span()
}

pub fn Transition.is_within_limit(self, player: Size, move: Move) -> Bool {
  claim result == is_within_limit(self, player, move)

  move.fits(@limit_for(@players[player].section), @counts)
}

pub fn Transition.can_reach(self, player: Size, spot: Size) -> Bool {
  claim result == can_reach(self, player, spot)

  @is_within_limit(player, @move(player, spot))
}

pub fn Transition.may_take(self, player: Size, spot: Size) -> Bool {
  @spots[spot].section == @players[player].section
    and (@spots[spot].pinned_player is none or @spots[spot].pinned_player == player)
}

// Whether `spot_of` gives each player a spot of their own that they may take, with none left over.
pub fn Transition.allows(self, spot_of: [Size]) -> Bool {
  claim result == fills_the_spots(self, spot_of)

  spot_of.size == @players.size
    and spot_of.size == @spots.size
    and (every player, spot in spot_of { spot < @spots.size and @may_take(player, spot) })
    and (every player, spot in spot_of {
      every other in 0..player { spot_of[other] != spot }
    })
}

// One section's players and spots, apart from the pinned ones. Any of them may take any of these.
pub data Group { section: Section, players: List<Size> = [], spots: List<Size> = [] }

pub fn Transition.groups(self) -> List<Group> {
  var by_section = Map<Text, Group>(), pinned = Set<Size>()
  for index, spot in @spots {
    if spot.pinned_player is some(player) {
      pinned.add(player)
    } else {
      by_section.get_or_insert(spot.section.name, Group { section: spot.section }).spots.push(index)
    }
  }

  for index, player in @players {
    if pinned.has(index) { continue }
    edit group = by_section.get_or_insert(player.section.name, Group { section: player.section })
    group.players.push(index)
  }

  by_section.values()
}

pub fn Group.starts(self, transition: Transition) -> List<Point> {
  @players.map(player => transition.players[player].at)
}

pub fn Group.ends(self, transition: Transition) -> List<Point> {
  @spots.map(spot => transition.spots[spot].at)
}
