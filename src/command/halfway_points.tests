// The halfway points that a chart gives with `via`, and those that --bend finds.
import server/scenarios { CommandResult }
import ../charts { march_to, opener, with_drums }
import ../main { expect_refused, run_march }
import ./sheet { printed_sheet, printed_sheets }

with scenarios

test "a halfway point is kept even past the limit, and holds for one march" {
  chart = opener(["flute 0 0 Ann", "tuba 4 0 Bob"])
    + march_to("Second", ["Via 2 -1.5 bob", "flute 4 0 Ann", "tuba 0 0 Bob"], counts: 7)
    + march_to("Closer", ["flute 0 0", "tuba 0 2"])
  expect printed_sheets(chart, "sidestep.txt", exit_code: 1).map(sheet => sheet.notes("Bob"))
    == ["pinned, via (2, -1.5), OVER THE LIMIT of 0.650", ""]
}

test "exchanges go by the chart's halfway points" {
  chart = opener(["flute 4 1 Ann", "flute 0 1 Bob", "flute 1 5 Cy"])
    + march_to("Second", ["flute 0 0", "flute 0 3 Bob", "flute 3 5", "via 2 1 Bob"])
  sheet = printed_sheet(chart, "in_the_way.txt", exit_code: 0)
  expect sheet.notes("Ann") == "exchanged" and sheet.row("Near collisions") == ["1", "1", "0"]
}

test "a halfway point without a pin is refused, with its own line" {
  chart = opener(["flute 0 0 Ann", "flute 4 0 Bob"])
    + march_to("Second", ["flute 0 4 Ann", "flute 4 4"])
    + march_to("Closer", ["via 1 6 Ann", "flute 0 8", "flute 4 8 Bob"])
  expect_refused(chart, "line 11: Ann has a halfway point, but isn't pinned in this picture")
}

test "a second halfway point for a player is refused" {
  chart = opener(["flute 0 0 Ann", "flute 4 0 Bob"])
    + march_to("Second", ["flute 0 4 Ann", "flute 4 4", "via 1 2 Ann", "via -1 2 Ann"])
  expect_refused(chart, "line 11: Ann already has a halfway point in this picture", args: "--bend")
}

const crossing_chart: [u8] = embed "../../examples/crossing.chart"
const crossing_sheet: [u8] = embed "../../examples/crossing.txt"

test "--bend takes a player round a crossing that no exchange clears" {
  expect run_march("--bend", crossing_chart)
    == CommandResult { stdout: crossing_sheet.utf8_lossy() }
  expect run_march(input: crossing_chart).exit_code == 1
}

test "nobody is bent off their spot, or past their limit" {
  // Ann stands in Bob's way, and Cy in Dee's. Dee's stride is already at the drums' limit.
  players: List<Str> = ["flute 2 0 Ann", "tuba 0 0 Bob", "flute 2.5 10 Cy", "drum 0 10 Dee"]
  chart = opener(players, sections: with_drums)
    + march_to("Second", ["flute 2 0 Ann", "tuba 4 0", "flute 2.5 10 Cy", "drum 5 10"])
  sheet = printed_sheet(chart, "two_blocked.txt", exit_code: 1, args: "--bend")
  expect sheet.notes("Ann") == "pinned" and sheet.notes("Bob") == "bent via (2, -1.125)"
  expect sheet.near_collisions() == ["Cy and Dee, 0.000 apart at count 4"]
}

test "the chart's halfway points aren't changed, or counted as bends" {
  players: List<Str> = ["flute 0 0 Ann", "tuba 1.5 1 Bob", "drum 1.5 -2 Cy", "drum 0 -2.5 Dee"]
  spots: List<Str> = ["flute 0 0.5 Ann", "tuba 1.5 1 Bob", "drum 1.5 -2", "drum 0 -2.5 Dee"]
  chart = opener(players, sections: with_drums)
    + march_to("Second", spots + ["via 3 1 Ann", "via 2 -2.5 Dee"])
  sheet = printed_sheet(chart, "given_detours.txt", exit_code: 1, args: "--bend")
  expect sheet.notes("Ann") == "pinned, via (3, 1)"
  expect sheet.notes("Dee") == "pinned, via (2, -2.5)"
  expect sheet.row("Nearest free spot").last() == "After 0 bends"
}

test "exchanged and pinned players can both be bent" {
  chart = opener(["flute 2 0 Ann", "flute 2 2 Bob", "tuba 3 1 Cy", "tuba 0 2 Dee"])
    + march_to("Second", ["flute 1 0", "flute 0 0", "tuba 1 1 Cy", "tuba 3 0"])
  sheet = printed_sheet(chart, "two_bends.txt", exit_code: 0, args: "--bend")
  expect sheet.notes("Bob") == "exchanged, bent via (1, 2.125)"
  expect sheet.notes("Cy") == "pinned, bent via (2, 1.75)"
}

test "a given and a found halfway point are told apart, and neither is in the next march" {
  chart = opener(["flute 0 2 Ann", "tuba 2 0 Bob", "flute 10 0 Cy"])
    + march_to("Second", ["flute 4 2", "tuba 2 4", "flute 10 4 Cy", "via 11.5 2 Cy"])
    + march_to("Closer", ["flute 4 6", "tuba 2 8", "flute 10 8"])
  sheets = printed_sheets(chart, "both_kinds.txt", exit_code: 0, args: "--bend")
  expect sheets.map(sheet => sheet.notes("Ann")) == ["bent via (1.625, 0.875)", ""]
  expect sheets.map(sheet => sheet.notes("Cy")) == ["pinned, via (11.5, 2)", ""]
}
