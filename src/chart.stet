// Reads a chart, which is the arranger's file of sections and pictures. README.md has the format.
import printf
import unicode
import ./geometry { Coordinate, Counts, Length, Point, Units, max_counts, max_length }
import ./transition { Player, Section, Spot }

// A picture after the first. It has as many spots for each section as that section has players.
pub data Picture {
  title: Text,
  counts: Counts,
  vias: List<Point?>,  // each player's halfway point on the march to it, if they have one
  spots: List<Spot> = [],
  limit: Length? = none,  // the longest stride for anyone on the march to it
}

pub data Chart {
  clearance: Length,
  start_title: Text,
  players: List<Player>,
  pictures: List<Picture>,
}

pub data InvalidChart { line: Size, message: Text }

// What ends a line, besides LF. CR LF has to come first, so that it counts as one.
const other_line_endings: List<Text> = [
  "\r\n",
  "\r",
  "\u{b}",
  "\u{c}",
  "\u{85}",
  "\u{2028}",
  "\u{2029}",
]

pub fn parse(bytes: [u8]) -> Chart {
  var reader = Reader {}
  var unified = copy bytes
  for ending in other_line_endings { unified = unified.replace(ending, "\n") }
  lines = unified.split('\n').list()
  for index, raw_line in lines {
    reader.line = index + 1
    line = raw_line.utf8() else fail reader.invalid("the line isn't UTF-8")
    reader.read_line(words_of(line), later: lines[index + 1..])
  }

  reader.finish()
}

// A word without its stray characters. Some editors show one of those, the soft hyphen, as a minus
// sign, so it can't just be dropped from a number.
data Word {
  text: Text,
  had_soft_hyphen: Bool,  // in it, at either end, or alone before it
}

fn words_of(line: Str) -> List<Word> {
  var words = List<Word>(), had_soft_hyphen = false
  for typed in unicode.words(line) {
    if typed.contains("\u{ad}") { had_soft_hyphen = true }
    text = without(typed, c => is_stray(c))
    if text.is_empty() { continue }
    words.push(Word { text, had_soft_hyphen })
    had_soft_hyphen = false
  }

  words
}

fn joined(words: [Word]) -> Text { words.map(word => word.text).join(" ") }

// Returns the line's first word in lower case, or none if the line is blank or a comment.
fn keyword_of(words: [Word]) -> Text? {
  first = try words.first()?.text
  if first.starts_with("#") { none } else { first.lower_ascii() }
}

// The keyword of the first of these lines that isn't skipped.
fn first_keyword(lines: [[u8]]) -> Text? {
  for line in lines {
    if keyword_of(words_of(line.utf8_lossy())) is some(keyword) { return keyword }
  }

  none
}

// Whether it's an invisible character that pasted text often has, such as a direction mark or a
// byte-order mark. Joiners and variation selectors aren't, since they shape the letters of a name.
fn is_stray(c: Char) -> Bool {
  is_joiner = c is '\u{200c}' | '\u{200d}'
  unicode.is_default_ignorable(c) and not is_joiner and unicode.category(c) is not :nonspacing_mark
}

// Names have the same key if they only differ in case, or in ways that the sheet wouldn't show.
fn key_of(name: Str) -> Text {
  visible = without(name, c => unicode.is_default_ignorable(c))
  unicode.name_key(printf.replace_control_chars(unicode.words(visible).join(" ")))
}

fn without(text: Str, is_unwanted: fn(Char) -> Bool) -> Text {
  var kept = ""
  for c in text.chars {
    if not is_unwanted(c) { kept.push_char(c) }
  }

  kept
}

// What's been read so far. The maps are keyed by `key_of`.
type Reader {
  line: Size = 1,
  clearance: Length? = none,
  sections: Map<Text, Section> = Map(),
  start_title: Text? = none,
  players: List<Player> = [],
  player_indexes: Map<Text, Size> = Map(),
  pictures: List<Picture> = [],
  picture_line: Size = 1,  // where the last of `pictures` began
  vias: List<Via> = [],    // in that picture. They wait for its end, since a pin may come later.
}

data Via { player: Size, at: Point, line: Size }

const keywords: List<Text> = ["clearance", "section", "start", "march", "via", "limit"]

fn Reader.invalid(self, take message: Text) -> InvalidChart {
  InvalidChart { line: @line, message }
}

fn Reader.read_line(edit self, words: [Word], later: [[u8]]) {
  keyword = keyword_of(words) else return
  match keyword {
    "clearance" => @read_clearance(words)
    "section" => @read_section(words)
    "start" => @read_start(words)
    "march" => @read_march(words)
    "via" => @read_via(words)
    "limit" => @read_limit(words, next_keyword: first_keyword(later))
    else => @read_place(words)
  }
}

fn Reader.read_clearance(edit self, words: [Word]) {
  [_, distance] = words else fail @invalid("expected `clearance DISTANCE`")
  if @clearance is not none { fail @invalid("there's already a clearance") }
  @clearance = @length(distance)
}

fn Reader.read_section(edit self, words: [Word]) {
  [_, Word { text: name, .. }, limit] =
    words else fail @invalid("expected `section NAME STRIDE-LIMIT`, with a name of one word")
  key = key_of(name)
  if keywords.has(key) or key.is_empty() or key.starts_with("#") {
    fail @invalid("a section can't be named {name}")
  }

  if @sections.has(key) { fail @invalid("there's already a section named {name}") }
  @sections[key] = Section { name, stride_limit: @length(limit) }
}

fn Reader.read_start(edit self, words: [Word]) {
  if words.size < 2 { fail @invalid("expected `start TITLE`") }
  if @start_title is not none { fail @invalid("there's already a start") }
  @start_title = joined(words[1..])
}

fn Reader.read_march(edit self, words: [Word]) {
  if words.size < 4 or not words[2].text.equals_no_case_ascii("to") {
    fail @invalid("expected `march COUNTS to TITLE`")
  }

  if @players.is_empty() {
    fail @invalid("expected `start TITLE` and its players first")
  }

  @finish_last_picture()

  counts = @counts(words[1])
  if ends_with_limit(words[3..]) {
    fail @invalid("a title can't end with a limit, so put it on its own line, just under this one")
  }

  vias = List<Point?>.filled(@players.size, none)
  @pictures.push(Picture { title: joined(words[3..]), counts, vias })
  @picture_line = @line
}

fn ends_with_limit(title: [Word]) -> Bool {
  title.last_items(2) is [keyword, length]
    and keyword.text.equals_no_case_ascii("limit")
    and parse_thousandths(length.text, lowest: 0) is not none
}

fn Reader.read_via(edit self, words: [Word]) {
  if words.size < 4 { fail @invalid("expected `via X Y NAME`") }
  if @pictures.is_empty() { fail @invalid("expected `march COUNTS to TITLE` first") }

  at = Point { x: @coordinate(words[1]), y: @coordinate(words[2]) }
  player = @player_named(joined(words[3..]))
  if @vias.any(via => via.player == player) {
    fail @invalid("{@players[player].name} already has a halfway point in this picture")
  }

  @vias.push(Via { player, at, line: @line })
}

fn Reader.read_limit(edit self, words: [Word], next_keyword: Str?) {
  // It could mean the march before it or the one after.
  if next_keyword == "march" {
    fail @invalid(
      "a limit can't come just before a march, so put it just under its own `march` line"
    )
  }

  [_, limit] = words else fail @invalid("expected `limit LENGTH`")
  picture = @pictures.last() else fail @invalid("expected `march COUNTS to TITLE` first")
  if picture.limit is not none { fail @invalid("there's already a limit in this picture") }
  @pictures[@pictures.size - 1].limit = @length(limit)
}

// Reads a player in the starting picture, or a spot in a later one.
fn Reader.read_place(edit self, words: [Word]) {
  section = @sections.get(key_of(words[0].text))
    else fail @invalid("there's no section named {words[0].text}")
  if @start_title is none { fail @invalid("expected `start TITLE` first") }
  if words.size < 3 { fail @invalid("expected an x and a y after the section") }

  at = Point { x: @coordinate(words[1]), y: @coordinate(words[2]) }
  name = joined(words[3..])
  if @pictures.is_empty() {
    @add_player(Player { name, section, at })
  } else {
    pinned_player: Size? = if key_of(name).is_empty() {
      none
    } else {
      @player_to_pin(name, section)
    }

    @pictures[@pictures.size - 1].spots.push(Spot { section, at, pinned_player })
  }
}

fn Reader.add_player(edit self, take player: Player) {
  key = key_of(player.name)
  if key.is_empty() {
    fail @invalid("a player in the starting picture needs a name")
  }

  if @player_indexes.has(key) {
    fail @invalid("there's already a player named {player.name}")
  }

  @player_indexes[key] = @players.size
  @players.push(player)
}

fn Reader.player_named(self, name: Str) -> Size {
  @player_indexes.get(key_of(name)) else fail @invalid("there's no player named {name}")
}

fn Reader.player_to_pin(self, name: Str, section: Section) -> Size {
  index = @player_named(name)
  player = @players[index]
  if player.section != section {
    fail @invalid("{player.name} plays {player.section.name}, not {section.name}")
  }

  if @pictures[@pictures.size - 1].spots.any(spot => spot.pinned_player == index) {
    fail @invalid("{player.name} is already pinned in this picture")
  }

  index
}

fn Reader.check_last_picture(self) {
  picture = @pictures.last() else return
  for _, section in @sections {
    players = @players.count(player => player.section == section)
    spots = picture.spots.count(spot => spot.section == section)
    if spots != players {
      has = spots.with_noun("spot", "spots")
      needs = players.with_noun("player", "players")
      fail InvalidChart {
        line: @picture_line,
        message: "{section.name} has {needs}, but {has} in {picture.title}",
      }
    }
  }
}

// Checks the picture, and gives each of its halfway points to its player.
fn Reader.finish_last_picture(edit self) {
  @check_last_picture()
  for via in @vias {
    edit picture = @pictures[@pictures.size - 1]
    if not picture.spots.any(spot => spot.pinned_player == via.player) {
      name = @players[via.player].name
      fail InvalidChart {
        line: via.line,
        message: "{name} has a halfway point, but isn't pinned in this picture",
      }
    }

    picture.vias[via.player] = via.at
  }

  @vias.clear()
}

fn Reader.finish(edit self) -> Chart {
  @finish_last_picture()
  clearance = @clearance else fail @invalid("the chart ends without a `clearance DISTANCE`")
  start_title = @start_title else fail @invalid("the chart ends without a `start TITLE`")
  if @pictures.is_empty() {
    fail @invalid("the chart ends without a `march COUNTS to TITLE`")
  }

  Chart { clearance, start_title, players: @players, pictures: @pictures }
}

fn parse_counts(word: Str) -> Counts? { Counts.of(try word.to_int()) }

fn parse_thousandths(word: Str, lowest: Coordinate) -> Coordinate? {
  number = try Units.read(word)
  if lowest <= number.units <= max_length { number.units } else { none }
}

fn Reader.counts(self, word: Word) -> Counts {
  text = @number_text(word)
  parse_counts(text)
    else fail @invalid("{text} isn't a whole number of counts from 1 to {max_counts}")
}

fn Reader.length(self, word: Word) -> Length { Length(@thousandths(word, lowest: 0)) }

fn Reader.coordinate(self, word: Word) -> Coordinate { @thousandths(word, lowest: -max_length) }

fn Reader.thousandths(self, word: Word, lowest: Coordinate) -> Coordinate {
  text = @number_text(word)
  if parse_thousandths(text, lowest) is some(number) { return number }

  range = "from {lowest / 1000} to {max_length / 1000}"
  fail @invalid("{text} isn't a number {range} with at most 3 decimal places")
}

// The text of a word that's in a number's place.
fn Reader.number_text(self, word: Word) -> Text {
  if word.had_soft_hyphen {
    advice = "delete it or type a minus sign in its place"
    fail @invalid("there's a soft hyphen (U+00AD) in or beside {word.text}, so {advice}")
  }

  word.text
}
