// The printed sheet for one march: each player's move, the comparison, and any trouble that's left.
import printf
import unicode
import ./geometry { Point, Units }
import ./limits { players_over_limit }
import ./measured { Measured }
import ./show { March, Outcome }
import ./transition { Section }
import ./trouble { tight_pictures }

pub fn sheets(marches: [March]) -> Text { marches.map(march => sheet(march)).join("\n\n") }

pub fn sheet(march: March) -> Text {
  outcome = march.outcome
  counts = outcome.marched.plan.transition.counts.with_noun("count", "counts")
  title = printf.replace_control_chars("{march.from_title} -> {march.to_title}, {counts}")
  parts: List<Text> = ["{title}\n", moves(outcome), comparison(outcome), near_collision_list(march)]
  parts.join("\n")
}

fn moves(outcome: Outcome) -> Text {
  var rows: List<List<Text>> = [["Player", "Section", "From", "To", "Stride", "Notes"]]
  for index, player in outcome.marched.plan.transition.players {
    move = outcome.marched.moves[index]
    stride = length(outcome.marched.strides[index])
    rows.push([
      player.name,
      player.section.name,
      place(move.from),
      place(move.to),
      stride,
      notes(outcome, index),
    ])
  }

  unicode.format_table(rows, [:left, :left, :left, :left, :right])
}

fn notes(outcome: Outcome, player: Size) -> Text {
  plan = outcome.marched.plan
  spot = plan.spot_of[player]
  var found = List<Text>()
  if plan.transition.spots[spot].pinned_player is not none { found.push("pinned") }
  if spot != outcome.matched.plan.spot_of[player] { found.push("exchanged") }
  if plan.transition.vias[player] is some(via) { found.push("via {place(via)}") }
  if outcome.marched.bends.first_where(bend => bend.player == player) is some(bend) {
    found.push("bent via {place(bend.via)}")
  }

  if not plan.transition.is_within_limit(player, outcome.marched.moves[player]) {
    limit = plan.transition.limit_for(plan.transition.players[player].section)
    found.push("OVER THE LIMIT of {length(limit)}")
  }

  found.join(", ")
}

fn comparison(outcome: Outcome) -> Text {
  exchanges = outcome.exchanges.size.with_noun("exchange", "exchanges")
  var headings: List<Text> = ["", "Nearest free spot", "Matched", "After {exchanges}"]
  if outcome.may_bend {
    headings.push("After {outcome.marched.bends.size.with_noun("bend", "bends")}")
  }

  var rows: List<List<Text>> = [headings]
  rows.push(compared("Longest stride", outcome, measured => longest_stride(measured, _ => true)))

  transition = outcome.marched.plan.transition
  var sections = List<Section>()
  for player in transition.players { sections.push_unique(player.section) }
  for section in sections {
    label = "  {section.name} (limit {length(transition.limit_for(section))})"
    rows.push(
      compared(label, outcome, measured => longest_stride(measured, other => other == section))
    )
  }

  rows.push(
    compared("Players over their limit", outcome, measured => "{players_over_limit(measured).size}")
  )
  rows.push(compared("Near collisions", outcome, measured => "{measured.near_collisions.size}"))
  unicode.format_table(rows, [:left, :right, :right, :right, :right])
}

fn compared(label: Str, outcome: Outcome, figure: fn(Measured) -> Text) -> List<Text> {
  var row: List<Text> = [
    label,
    figure(outcome.by_old_rule),
    figure(outcome.matched),
    figure(outcome.repaired),
  ]
  if outcome.may_bend { row.push(figure(outcome.marched)) }
  row
}

fn longest_stride(measured: Measured, includes: fn(Section) -> Bool) -> Text {
  var longest = 0
  for index, player in measured.plan.transition.players {
    if includes(player.section) { longest = max(longest, measured.strides[index]) }
  }

  length(longest)
}

fn near_collision_list(march: March) -> Text {
  measured = march.outcome.marched
  transition = measured.plan.transition
  clearance = length(transition.clearance)
  if measured.near_collisions.is_empty() { return "Nobody passes closer than {clearance}.\n" }

  var text = "Still passing closer than {clearance}:\n"
  for collision in measured.near_collisions {
    pair =
      "{transition.players[collision.first].name} and {transition.players[collision.second].name}"
    count = Tenths.units(collision.tenths_of_counts).text().without_trailing_zeros()
    var line = "{pair}, {length(collision.gap)} apart at count {count}"
    titles = tight_pictures(march, collision)
    if not titles.is_empty() { line.add(", standing too close in {titles.join(" and ")}") }
    text.add("  {printf.replace_control_chars(line)}\n")
  }

  text
}

type Tenths = Decimal(1)

fn length(thousandths: Int) -> Text { Units.units(thousandths).text() }

fn place(point: Point) -> Text {
  "({length(point.x).without_trailing_zeros()}, {length(point.y).without_trailing_zeros()})"
}
