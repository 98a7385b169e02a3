// Stride limits: who is marked as over theirs, and how a march's own `limit` holds back repairs.
import server/scenarios
import ../charts { march_to, opener }
import ./sheet { printed_sheet, printed_sheets }

with scenarios

test "a limit holds for its own march, and a stride of exactly that is allowed" {
  chart = opener(["flute 0 0 Ann", "tuba 0 4 Bob"])
    + march_to("Second", ["flute 6 0", "tuba 5 4"])
    + march_to("Third", ["limit 0.5", "flute 10 0", "tuba 8 4"])
    + march_to("Closer", ["flute 16 0", "tuba 13 4"])
  sheets = printed_sheets(chart, "fast_passage.txt", exit_code: 0)
  expect sheets.map(sheet => sheet.stride("Ann")) == ["0.750", "0.500", "0.750"]
}

test "everyone over a march's limit is marked, and pins and halfway points are kept" {
  spots: List<Str> = ["flute 3 0 Ann", "flute 3 4", "tuba 4.001 10"]
  chart = opener(["flute 0 0 Ann", "flute 0 4 Bob", "tuba 0 10 Cy"])
    + march_to("Second", spots + ["via 1.5 -2 Ann", "LIMIT 0.5"])
  sheet = printed_sheet(chart, "too_fast.txt", exit_code: 1)
  expect sheet.notes("Ann") == "pinned, via (1.5, -2), OVER THE LIMIT of 0.500"
  expect sheet.stride("Cy") == "0.501" and sheet.notes("Cy") == "OVER THE LIMIT of 0.500"
}

test "each player is marked by the lower of the march's limit and their instrument's" {
  chart = opener(["flute 0 4 Ann", "tuba 2 0 Bob", "flute 0 8 Cy"])
    + march_to("Second", ["limit 0.8", "flute 6.8 4", "tuba 8 0", "flute 6.4 8"])
  sheet = printed_sheet(chart, "higher_limit.txt", exit_code: 1)
  expect sheet.notes("Ann") == "OVER THE LIMIT of 0.800"
  expect sheet.notes("Bob") == "OVER THE LIMIT of 0.650"
}

// Exchanging Ann and Bob clears the near collision, and gives Bob a stride of 0.516.
fn long_exchange(limit: Str, sections: [Str] = ["flute 0.9", "tuba 0.65"]) -> Text {
  opener(["flute 1 2 Ann", "flute 4 3 Bob", "tuba 4 2 Cy"], sections: sections)
    + march_to("Second", ["flute 3 0", "flute 0 4", "tuba 0 2", "limit {limit}"])
}

test "exchanges go by the march's limit" {
  held_back = printed_sheet(long_exchange(limit: "0.5"), "unexchanged.txt", exit_code: 1)
  expect held_back.notes("Bob") == ""

  allowed = printed_sheet(long_exchange(limit: "0.6"), "exchanged.txt", exit_code: 0)
  expect allowed.notes("Bob") == "exchanged" and allowed.stride("Bob") == "0.516"
}

test "a higher limit doesn't let an exchange go past an instrument's" {
  chart = long_exchange(limit: "0.6", sections: ["flute 0.515", "tuba 0.5"])
  expect printed_sheet(chart, "unexchanged_flutes.txt", exit_code: 1).notes("Bob") == ""
}

// Ann and Bob meet at (2, 2). The gentlest bend that clears them needs a stride of 0.657.
fn crossing(ann: Str, bob: Str, limit: Str) -> Text {
  opener(["{ann} 0 2 Ann", "{bob} 2 0 Bob"])
    + march_to("Second", ["limit {limit}", "{ann} 4 2", "{bob} 2 4"])
}

test "--bend goes by the march's limit" {
  chart = crossing(ann: "flute", bob: "tuba", limit: "0.6")
  sheet = printed_sheet(chart, "unbent.txt", exit_code: 1, args: "--bend")
  expect sheet.near_collisions() == ["Ann and Bob, 0.000 apart at count 4"]
}

test "a higher limit doesn't let --bend take a player past their instrument's" {
  chart = crossing(ann: "tuba", bob: "flute", limit: "0.8")
  sheet = printed_sheet(chart, "tuba_crossing.txt", exit_code: 0, args: "--bend")
  expect sheet.notes("Ann") == "" and sheet.notes("Bob") == "bent via (0.875, 1.625)"
}
