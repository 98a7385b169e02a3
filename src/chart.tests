import unicode
import ./samples { point }

const valid = """
  # Two trumpets and a tuba
  clearance 0.5
  section trumpet 0.9
  section tuba 0.625
  start Opening block
  trumpet 0 0 Ann Lee
  trumpet -2.5 0 Zoë
  tuba 4 0.001 Cy

  march 16 to The arrow
  tuba 4 8
  trumpet 1 8 Zoë
  trumpet 2 8
  """

test "a chart is read" {
  trumpet = Section { name: "trumpet", stride_limit: 900 }
  tuba = Section { name: "tuba", stride_limit: 625 }
  players: List<Player> = [
    Player { name: "Ann Lee", section: trumpet, at: point(0, 0) },
    Player { name: "Zoë", section: trumpet, at: point(-2500, 0) },
    Player { name: "Cy", section: tuba, at: point(4000, 1) },
  ]
  spots: List<Spot> = [
    Spot { section: tuba, at: point(4000, 8000) },
    Spot { section: trumpet, at: point(1000, 8000), pinned_player: 1 },
    Spot { section: trumpet, at: point(2000, 8000) },
  ]

  pictures: List<Picture> = [
    Picture { title: "The arrow", counts: 16, vias: [none, none, none], spots },
  ]
  expect parse(valid) == Chart { clearance: 500, start_title: "Opening block", players, pictures }
}

test "case, spacing, CR LF and a byte-order mark make no difference" {
  expect parse("\u{feff}" + valid.replace("\n", "\r\n").replace(" ", " \t")) == parse(valid)
  expect parse(valid.replace("trumpet 1 8 Zoë", "Trumpet 1 8 ZOË").replace("march", "March"))
    == parse(valid)
}

test "any keyword can be in capitals" {
  keyword = each("clearance ", "section ", "start ", "march ", " to ")
  expect parse(valid.replace(keyword, keyword.upper_ascii())) == parse(valid)
}

// The complaint about the valid chart after one edit.
fn complaint(before: Str, after: Str) -> Text {
  _ = parse(valid.replace(before, after)) catch e { return "{e.line}: {e.message}" }
  "no complaint"
}

test "each section needs exactly as many spots as it has players" {
  expect complaint("tuba 4 8", "") == "10: tuba has 1 player, but 0 spots in The arrow"
  expect complaint("tuba 4 8", "trumpet 4 8")
    == "10: trumpet has 2 players, but 3 spots in The arrow"
  expect complaint("trumpet 2 8", "march 8 to Next")
    == "10: trumpet has 2 players, but 1 spot in The arrow"
}

test "a pin names a player of that section, once" {
  expect complaint("8 Zoë", "8 Max") == "12: there's no player named Max"
  expect complaint("8 Zoë", "8 Cy") == "12: Cy plays tuba, not trumpet"
  expect complaint("2 8", "2 8 zoë") == "13: Zoë is already pinned in this picture"
}

// The halfway point of each player in each picture, after one edit to the valid chart.
fn vias(before: Str, after: Str) -> List<List<Point?>> {
  parse(valid.replace(before, after)).pictures.map(picture => picture.vias)
}

test "a halfway point may come before or after its pin" {
  line = each("The arrow", "8 Zoë", "trumpet 2 8")
  expect vias(line, "{line}\nVIA -1 0.5 ZOË") == [[none, point(-1000, 500), none]]
  expect vias("2 8", "2 8 Ann Lee\nvia 3 4 ann  lee") == [[point(3000, 4000), none, none]]
}

test "a halfway point holds for one march" {
  next = "march 8 to Next\ntrumpet 1 9 Zoë\ntrumpet 2 9\ntuba 4 9"
  expect vias("2 8", "2 8\nvia 1 2 Zoë\n{next}\n{next}\nvia 3 4 Zoë")
    == [[none, point(1000, 2000), none], [none, none, none], [none, point(3000, 4000), none]]
}

// The complaint about these lines, if they follow the valid chart's thirteen.
fn complaint_about(lines: Str) -> Text { complaint("2 8", "2 8\n{lines}") }

test complaint_about {
  "via"                      => "14: expected `via X Y NAME`"
  "via 1 2"                  => "14: expected `via X Y NAME`"
  "via 1 2 Max"              => "14: there's no player named Max"
  "via 1 2 Zoë\nvia 1 2 zoë" => "15: Zoë already has a halfway point in this picture"
  "section Via 1"            => "14: a section can't be named Via"
  "limit"                    => "14: expected `limit LENGTH`"
  "limit 0.5 tuba"           => "14: expected `limit LENGTH`"
  "limit 0\nLimit 0"         => "15: there's already a limit in this picture"
  "section Limit 1"          => "14: a section can't be named Limit"
}

test "a halfway point has the same range as any other" {
  word = each("0.0001", "-100000.001", "Zoë")
  expect complaint_about(each("via {word} 1 Zoë", "via 1 {word} Zoë"))
    == "14: {word} isn't a number from -100000 to 100000 with at most 3 decimal places"
}

test "a halfway point needs a march, and a pin in the same picture" {
  expect complaint("Cy", "Cy\nvia 1 2 Cy") == "9: expected `march COUNTS to TITLE` first"

  next = "march 8 to Next\ntrumpet 1 9\ntrumpet 2 9\ntuba 4 9 Cy"
  unpinned = "has a halfway point, but isn't pinned in this picture"
  expect complaint_about("via 1 2 Cy\n{next}") == "14: Cy {unpinned}"
  expect complaint_about("{next}\nvia 1 2 Zoë\n# The end") == "18: Zoë {unpinned}"
}

// The limit of each picture, after one edit to the valid chart.
fn limits(before: Str, after: Str) -> List<Length?> {
  parse(valid.replace(before, after)).pictures.map(picture => picture.limit)
}

test "a limit may begin or end the last picture, or come among its spots, in either case" {
  line = each("The arrow", "8 Zoë", "trumpet 2 8")
  expect limits(line, "{line}\n{each("limit", "LIMIT")} 0.5") == [500]
}

test "a limit holds for one march" {
  next = "march 8 to Next\ntrumpet 1 9\ntrumpet 2 9\ntuba 4 9"
  expect limits("trumpet 2 8", "limit 0.5\ntrumpet 2 8\n{next}\n{next}\nlimit 2")
    == [500, none, 2000]
}

const three_marches = """
  clearance 1
  section flute 1
  start First
  flute 0 0 Ann
  march 8 to Second
  flute 1 0 Ann
  via 1 1 Ann
  MARCH 8 to Third
  flute 2 0
  section marchers 1
  march 8 to Fourth
  flute 3 0
  """

// For a limit that's put after each number of that chart's lines, the one march that it can mean.
const march_meant: List<Size?> = [none, none, none, none, none, 0, 0, none, 1, 1, none, 2, 2]

table SkippedLine | typed: Str {
  empty           | ""
  spaces          | " \t\u{a0}"
  invisible       | "\u{200e}"
  comment         | " # backward"
  cut_march       | "#march 8 to Encore"
  cut_spot        | "# flute 0 0"
}

test "a limit goes to the one march that it can mean, or else is refused" (
  above: List<SkippedLine>,
  below: List<SkippedLine>,
) {
  lines = three_marches.lines()
  for at, meant in march_meant {
    before = lines[..at] + above.map(line => line.typed)
    typed = (before + ["limit 0.5"] + below.map(line => line.typed) + lines[at..]).join("\n")
    if meant is some(march) {
      var expected = parse(three_marches)
      expected.pictures[march].limit = 500
      expect parse(typed) == expected
    } else {
      expect refused_line(typed) == before.size + 1
    }
  }
}

fn refused_line(typed: Str) -> Size? {
  _ = parse(typed) catch e { return e.line }
  none
}

test "a march's title is refused exactly when its end would set a limit on a line of its own" {
  start = each("", "Second ", "limit 1 ")
  word = each("limit", "LIMIT", "Li\u{200b}mit", "Speedlimit", "The Limit")
  rest = each("", "0", "0.5", "+.5e1", "100000", "100000.001", "-1", "0.0001", "55 Ahead", "1 2")
  title = unicode.words("{start}{word} {rest}")
  sets_limit = refused_line("{valid}\n{title.last_items(2).join(" ")}") is none

  typed = valid.replace("The arrow", title.join(" "))
  if sets_limit {
    expect refused_line(typed) == 10
  } else {
    expect parse(typed).pictures[0].title == title.join(" ").replace("\u{200b}", "")
  }
}

test "a limit has the same range as a section's" {
  expect limits("2 8", "2 8\nlimit 0") == [0]
  expect limits("2 8", "2 8\nlimit 100000") == [100_000_000]
  word = each("-0.001", "0.0001", "100000.001", "fast")
  expect complaint_about("limit {word}")
    == "14: {word} isn't a number from 0 to 100000 with at most 3 decimal places"
}

test "a limit needs a march" {
  expect complaint("# Two trumpets and a tuba", "limit 1")
    == "1: expected `march COUNTS to TITLE` first"
  expect complaint("Zoë\ntuba", "Zoë\nlimit 1\ntuba") == "8: expected `march COUNTS to TITLE` first"
}

test "a limit above a march is told where to go, even if it's early or a picture's second" {
  advice = "a limit can't come just before a march, so put it just under its own `march` line"
  expect complaint("Cy", "Cy\nlimit 1") == "9: {advice}"
  expect complaint_about("limit 1\nlimit 2\nmarch 8 to Next") == "15: {advice}"
}

test "the earlier of a misplaced limit and a line that isn't UTF-8 is the one that's refused" {
  latin_1: List<u8> = [0xe9]
  expect parse(concat([
    valid,
    "\nlimit 1\n# ",
    latin_1,
    "\nmarch 8 to ",
    latin_1,
  ])) fails InvalidChart { line: 14, .. }
  expect parse(concat([valid, "\nlimit 1\n# ", latin_1])) fails InvalidChart { line: 15, .. }
  expect parse(concat([valid, "\nlimit ", latin_1, "\nmarch 8 to Next"])) fails InvalidChart {
    line: 14,
    message: "the line isn't UTF-8",
  }
}

test "names have to be there, and be different" {
  expect complaint(" Cy", "") == "8: a player in the starting picture needs a name"
  expect complaint("Cy", "ann lee") == "8: there's already a player named ann lee"
  expect complaint("section tuba", "section Trumpet")
    == "4: there's already a section named Trumpet"
  expect complaint("section tuba", "section march") == "4: a section can't be named march"
  expect complaint("tuba 4 8", "oboe 4 8") == "11: there's no section named oboe"
}

test "a number that's out of range or too fine is refused, not rounded" {
  word = each("0.0001", "100000.001", "-100000.001", "99999999999999999999", "nan", "1,5")
  expect complaint("0.001", word)
    == "8: {word} isn't a number from -100000 to 100000 with at most 3 decimal places"
  expect complaint("0.9", "-1")
    == "3: -1 isn't a number from 0 to 100000 with at most 3 decimal places"
  expect complaint("16", "0") == "10: 0 isn't a whole number of counts from 1 to 100000"
}

test "a march has a whole number of counts from 1 to 100,000" {
  expect parse(valid.replace("16", "1")).pictures[0].counts == 1
  expect parse(valid.replace("16", "100000")).pictures[0].counts == 100_000
  word = each("100001", "-1", "7.5")
  expect complaint("16", word) == "10: {word} isn't a whole number of counts from 1 to 100000"
}

test "lines that are missing, repeated or out of order are refused" {
  expect complaint(valid, "") == "1: the chart ends without a `clearance DISTANCE`"
  expect complaint(valid, "clearance 1") == "1: the chart ends without a `start TITLE`"
  expect complaint(valid, "clearance 1\nstart A")
    == "2: the chart ends without a `march COUNTS to TITLE`"
  expect complaint("start Opening block", "") == "6: expected `start TITLE` first"
  expect complaint("start Opening block", "march 8 to B")
    == "5: expected `start TITLE` and its players first"
  expect complaint("march 16 to", "start") == "10: there's already a start"
  expect complaint("section tuba", "clearance") == "4: there's already a clearance"
}

test "a line with the wrong words says what was expected" {
  expect complaint(" 0.5", "") == "2: expected `clearance DISTANCE`"
  expect complaint("section tuba", "section bass drum")
    == "4: expected `section NAME STRIDE-LIMIT`, with a name of one word"
  expect complaint(" Opening block", "") == "5: expected `start TITLE`"
  expect complaint("16 to", "16") == "10: expected `march COUNTS to TITLE`"
  expect complaint("tuba 4 8", "tuba 4") == "11: expected an x and a y after the section"
}

test "two players can't have names that look the same" {
  twin = each("Ann\u{a0}Lee", "Ann Lee\u{200e}", "Ann\u{200b} Lee", "Ann Lee\u{200d}")
  expect complaint("Cy", twin).starts_with("8: there's already a player named Ann")
}

test "Turkish dotted and dotless i don't match across case" {
  expect complaint("Zoë", "Işık") == "no complaint"
  expect parse(valid.replace("0 Zoë", "0 Işık").replace("8 Zoë", "8 IŞIK")) fails InvalidChart {
    line: 12,
    message: "there's no player named IŞIK",
  }
}

test "a name that can't be seen is no name" {
  expect complaint("Cy", each("\u{200e}", "\u{200d}"))
    == "8: a player in the starting picture needs a name"
}

test "a no-break space is a space, and a direction mark is nothing" {
  (plain, pasted) = each(
    ("tuba 4 8", "tuba 4 8\u{a0}"),
    ("\n\n", "\n\u{a0}\n"),
    ("Ann Lee", "Ann\u{a0}Lee"),
    ("The arrow", "The arrow\u{200f}"),
  )
  expect complaint(plain, pasted) == "no complaint"
  expect parse(valid.replace(plain, pasted)) == parse(valid)
}

fn every_char_where(is_wanted: fn(Char) -> Bool) -> List<Char> {
  var found = List<Char>()
  for code in 0..=0x10ffff {
    if Char.of(u32(code)) is some(c) and is_wanted(c) { found.push(c) }
  }

  found
}

test "every kind of space reads as a plain one" {
  for space in every_char_where(c => c.is_space() and not is_line_ending(c)) {
    spaced = valid.replace(" ", "{space}").replace("\n", "{space}\n{space}")
    expect parse(spaced) == parse(valid)
  }
}

test "nothing invisible makes a name, or tells two names apart" {
  for c in every_char_where(c => unicode.is_default_ignorable(c)) {
    expect complaint("Cy", "{c}") == "8: a player in the starting picture needs a name"
    expect complaint("section tuba", "section {c}").starts_with("4: ")
    expect complaint("section tuba", "section trum{c}pet").starts_with("4: there's already a")
    for name in ["{c}Ann Lee", "A{c}nn Lee", "Ann {c} Lee", "Ann Lee {c}"] {
      expect complaint("Cy", name).starts_with("8: there's already a player")
      expect parse(valid.replace("8 Zoë", "8 {name}")).pictures[0].spots[1].pinned_player == 0
    }
  }
}

// Every kind of line, with `=` before each word that's read as a number.
const marked_numbers = """
  # Set 1 -2
  clearance =0.75
  section 2nd =0.9

  start Set 1
  2nd =-10 =2.5 Ann 1
  2nd =3 =4 Bob
  march =16 to Set 2
  limit =0.5
  via =1e1 =-2 Ann 1
  2nd =5 =6 Ann 1
  2nd =7 =8
  """

test "a soft hyphen is refused in a number or its place, and dropped anywhere else" {
  hyphen = each("\u{ad}", "\u{ad}\u{ad}", "\u{200e}\u{ad}\u{200b}")
  plain = marked_numbers.replace("=", "")
  for index, line in marked_numbers.lines() {
    // The empty word is the place after the line's last.
    words = unicode.words(line) + [""]
    for at, marked in words {
      is_number = marked.starts_with("=")
      word = marked.trim_prefix("=")
      var pasted: List<Text> = ["{hyphen} {word}", "{hyphen} \u{200e} {word}"]
      for cut in 0..=word.size { pasted.push("{word[..cut]}{hyphen}{word[cut..]}") }
      if is_number { pasted.push(hyphen) }

      for spelling in pasted {
        var lines = marked_numbers.lines().map(other => "{other}")
        lines[index] = "{words[..at].join(" ")} {spelling} {words[at + 1..].join(" ")}"
        typed = lines.join("\n").replace("=", "")
        if is_number {
          expect refused_line(typed) == index + 1
        } else {
          expect parse(typed) == parse(plain)
        }
      }
    }
  }
}

test "control characters all print alike, so they don't tell two names apart" {
  for c in every_char_where(c => unicode.category(c) is :control and not c.is_space()) {
    expect complaint("Ann Lee", "A\x01\ntrumpet 1 1 A{c}")
      .starts_with("7: there's already a player")
  }
}

test "a name keeps the invisible characters that shape its letters" {
  name = each("علی\u{200c}رضا", "葛\u{e0100}城")
  expect parse(valid.replace("Cy", name)).players[2].name == name
}

test "a comment that ends with a lone CR doesn't swallow the march after it" {
  closer = "\n# Closer\rmarch 8 to Exit\rtuba 4 9\rtrumpet 1 9\rtrumpet 2 9\r"
  expect parse(valid + closer).pictures.map(picture => picture.title) == ["The arrow", "Exit"]
}

// All that Unicode says must end a line.
table LineEnding      | typed: Str {
  lf                  | "\n"
  cr_lf               | "\r\n"
  cr                  | "\r"
  vertical_tab        | "\u{b}"
  form_feed           | "\u{c}"
  next_line           | "\u{85}"
  line_separator      | "\u{2028}"
  paragraph_separator | "\u{2029}"
}

fn is_line_ending(c: Char) -> Bool { LineEnding.all.any(ending => ending.typed == "{c}") }

test "a comment is ended by every line ending, and by no other space or unseen character" {
  for c in every_char_where(c => {
    c.is_space() or unicode.category(c) is :control or unicode.is_default_ignorable(c)
  }) {
    expected: Length? = if is_line_ending(c) { 500 } else { none }
    expect limits("tuba 4 8", "# fast{c}limit 0.5\ntuba 4 8") == [expected]
  }
}

// Ends each line of the text in the next of these ways, and with LF once they run out.
fn with_endings(text: Str, endings: [LineEnding]) -> Text {
  var ended = ""
  for index, line in text.lines() {
    // The space keeps a CR and the LF of an empty line from being one line ending.
    ended.add(" {line}")
    ended.add((endings.get(index) else :lf).typed)
  }

  ended
}

test "any mix of line endings gives the same chart and line numbers" (endings: List<LineEnding>) {
  expect parse(with_endings(valid, endings)) == parse(valid)
  expect parse(with_endings(valid + "\noboe 1 2", endings)) fails InvalidChart { line: 14, .. }
}
