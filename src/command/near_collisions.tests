// How near collisions are listed, and which exchanges are made for them.
import server/scenarios { CommandResult }
import ../charts { march_to, opener, three_brushes }
import ../main { run_march }
import ./sheet { printed_sheet, printed_sheets, saved }

with scenarios

fn head_on() -> Text {
  players: List<Str> = ["flute 0 0 Ann", "flute 4 -0.25 Bob"]
  opener(players, clearance: "1", sections: ["flute 0.5"], title: "Facing")
    + march_to("Crossed", ["flute 4 0 Ann", "flute 2 -0.25"], counts: 4)
    + march_to("Halt", ["flute 2 -0.25", "flute 4 0"], counts: 1)
}

test "trouble in any march is printed, and the exit code is 1" {
  sheets = printed_sheets(head_on(), "head_on.txt", exit_code: 1)
  expect sheets[0].near_collisions() == ["Ann and Bob, 0.250 apart at count 2.7"]
  expect sheets[1].near_collisions().is_empty()
}

test "three near misses aren't repaired into a collision" {
  sheet = printed_sheet(three_brushes(), "three_brushes.txt", exit_code: 1)
  expect sheet.row("Near collisions") == ["3", "3", "3"]
}

test "a pair who start too close can't be bent clear, and their line says why" {
  chart = opener(["flute 0 0 Ann", "tuba 0.7 0 Bob"])
    + march_to("Second", ["flute 4 0", "tuba 0.7 0"], counts: 12)
  sheet = printed_sheet(chart, "tight_opener.txt", exit_code: 1, args: "--bend")
  expect sheet.near_collisions()
    == ["Ann and Bob, 0.000 apart at count 2.1, standing too close in Opener"]
}

// An exchange gives Ann the spot beside Bob's. Dee and Eve begin exactly the clearance apart.
fn tight_pictures() -> Text {
  opener(["flute 0 0 Ann", "flute 0.7 0 Bob", "flute 0 3 Cy", "tuba 10 0 Dee", "tuba 10.75 0 Eve"])
    + march_to("Second", ["flute 1 1", "flute 1.7 1", "flute -1 -2", "tuba 10 3", "tuba 10.749 3"])
}

test "standing too close goes by the final moves, and the clearance itself isn't" {
  expect printed_sheet(tight_pictures(), "tight_pictures.txt", exit_code: 1).near_collisions() == [
    "Ann and Bob, 0.700 apart at count 0, standing too close in Opener and Second",
    "Dee and Eve, 0.749 apart at count 8, standing too close in Second",
  ]
}

test "a picture that's too tight is named as the heading prints it" {
  input = tight_pictures().replace("Opener", "Set\x1b  1").replace("Second", "Set\x1b 1")
  stdout = saved("tight_pictures.txt")
    .replace("Opener", "Set\u{fffd} 1")
    .replace("Second", "Set\u{fffd} 1")
  expect run_march(input: input) == CommandResult { exit_code: 1, stdout }
}

test "control characters in a chart don't reach the terminal" {
  input = head_on().replace("Ann", "A\x1b").replace("Halt", "H\x1b").replace("flute", "f\x1b")
  ended = run_march(input: input)
  expect ended.exit_code == 1 and not ended.stdout.contains("\x1b")
}
