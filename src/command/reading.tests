// Slips in typing or pasting a chart, and which of them is reported.
import server/scenarios
import ../charts { march_to, opener }
import ../main { expect_refused }
import ./sheet { printed_sheet, printed_sheets }

with scenarios

const above_a_march =
  "a limit can't come just before a march, so put it just under its own `march` line"

// The first picture, which ends on line 5.
fn solo() -> Text { opener(["flute 0 0 Ann"]) }

test "a limit just above a march is refused, with its own line" {
  chart = solo()
    + march_to("Second", ["flute 2 0", "limit 0.5", "", "# backward"])
    + march_to("Closer", ["flute 8 0"])
  expect_refused(chart, "line 8: {above_a_march}")
}

test "a limit just above a march is told where to go before its length is read" {
  chart = opener(["flute 0 0 Ann", "tuba 4 0 Bob"])
    + "\nmarch 8 to Second\r\nflute 0 4\r\ntuba 4 4\r\nlimit fast\r\n\r\n# backward\r\n"
    + "MARCH 8 to Closer\r\nflute 0 8\r\ntuba 4 8\r\n"
  expect_refused(chart, "line 10: {above_a_march}")
}

test "a limit that's early, repeated or negative is refused, with its line" {
  expect_refused(
    solo() + "\nlimit 0.5" + march_to("Second", ["flute 4 0"]),
    "line 6: {above_a_march}",
  )
  expect_refused(
    solo() + march_to("Second", ["limit 0.5", "flute 4 0", "limit 0.5"]),
    "line 9: there's already a limit in this picture",
  )
  expect_refused(
    solo() + march_to("Second", ["flute 4 0", "limit -0.5"]),
    "line 8: -0.5 isn't a number from 0 to 100000 with at most 3 decimal places",
  )
}

test "a limit at the end of a march's title is refused, with its line" {
  chart = solo() + "\n# fast\u{2029}# and backward" + march_to("Second LIMIT 0.5", ["flute 6 0"])
  advice = "put it on its own line, just under this one"
  expect_refused(chart, "line 8: a title can't end with a limit, so {advice}")
}

test "a start title that ends with a limit is a plain title, and sets no limit" {
  chart = opener(["flute 0 0 Flute #1", "tuba 0 4 Bob Lee"], title: "Opener limit 0.5")
    + march_to("Second", ["flute 6 0 FLUTE  #1", "tuba 5 4"])
  sheet = printed_sheet(chart, "limit_in_start_title.txt", exit_code: 0)
  expect sheet.stride("Flute #1") == "0.750" and sheet.notes("Flute #1") == "pinned"
}

test "a limit after a soft line break is kept" {
  chart = solo()
    + march_to("The Limit", ["# fast\u{2028}limit 0.5", "flute 6 0"])
    + march_to("Limit 55 Ahead", ["flute 11 0\u{b}limit 0.6"])
  expect printed_sheets(chart, "soft_breaks.txt", exit_code: 1).map(sheet => sheet.notes("Ann"))
    == ["OVER THE LIMIT of 0.500", "OVER THE LIMIT of 0.600"]
}

test "a soft hyphen for a minus sign is refused, with its line" {
  chart = opener(["flute 2 0 An\u{ad}na", "tuba 0 0 Bob"])
    + march_to("Second", ["flute \u{ad}2 0", "tuba 0 0"])
  advice = "delete it or type a minus sign in its place"
  expect_refused(chart, "line 8: there's a soft hyphen (U+00AD) in or beside 2, so {advice}")
}

test "a picture with the wrong spots is refused before its halfway point without a pin" {
  chart = opener(["flute 0 0 Ann", "tuba 4 0 Bob"])
    + march_to("Second", ["via 1 2 Ann", "flute 0 4", "flute 4 4"])
    + march_to("Closer", ["flute 0 8", "tuba 4 8"])
  expect_refused(chart, "line 7: flute has 1 player, but 2 spots in Second")
}

test "a pin to another section's spot is refused, with its line" {
  chart =
    opener(["flute 0 0 Ann", "tuba 4 0 Bob"]) + march_to("Second", ["flute 0 4", "tuba 4 4 Ann"])
  expect_refused(chart, "line 9: Ann plays flute, not tuba")
}
