// How the tests write a chart: an `opener`, plus a `march_to` for each later picture.

const usual_sections: List<Str> = ["flute 0.9", "tuba 0.65"]
pub const with_drums: List<Str> = ["flute 0.9", "tuba 0.65", "drum 0.625"]

// A chart up to the end of its first picture. With the usual sections, the first player is on
// line 5.
pub fn opener(
  players: [Str],
  clearance: Str = "0.75",
  sections: [Str] = usual_sections,
  title: Str = "Opener",
) -> Text {
  section_lines = sections.map(section => "section {section}").join("\n")
  "clearance {clearance}\n{section_lines}\nstart {title}\n{players.join("\n")}"
}

pub fn march_to(title: Str, lines: [Str], counts: Int = 8) -> Text {
  "\nmarch {counts} to {title}\n{lines.join("\n")}"
}

// Ann, Bob and Cy each pass the other two a little too close. Exchanging Ann and Bob would leave
// two near collisions, but send Bob straight through Cy.
pub fn three_brushes(other_players: [Str] = [], other_spots: [Str] = []) -> Text {
  opener(["flute 1 2 Ann", "flute 1 1 Bob", "tuba 0 1 Cy"] + other_players, sections: with_drums)
    + march_to("Second", ["flute 3 1", "flute 1 0", "tuba 3 0"] + other_spots)
}

// The gentlest repair sends Ann a long way. Only then can she trade with Bob, who has little to do.
pub fn long_way_round() -> Text {
  players: List<Str> = ["flute 2 7 Ann", "flute 7 6 Bob", "flute 1 2 Cy", "flute 1 1 Dee"]
  opener(players, clearance: "1", sections: ["flute 1"])
    + march_to("Second", ["flute 5 2", "flute 3 4", "flute 4 2", "flute 6 6"])
}
