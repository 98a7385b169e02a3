// Reads a chart, which is the arranger's file of sections and pictures. README.md has the format.
import ./geometry { Counts, Length, Point }
import ./numbers
import ./transition { Player, Section, Spot }
import ./words { Mistake, Word, joined, key_of, with_lf_endings, words_of }

// A picture after the first. It has as many spots for each section as that section has players.
pub data Picture {
  title: Text,
  counts: Counts,
  vias: List<Point?>,  // each player's halfway point on the march to it, if they have one
  spots: List<Spot> = [],
  limit: Length? = none,  // the longest stride for anyone on the march to it
}

fn Picture.pins(self, player: Size) -> Bool { @spots.any(spot => spot.pinned_player == player) }

pub data Chart {
  clearance: Length,
  start_title: Text,
  players: List<Player>,
  pictures: List<Picture>,
}

pub data InvalidChart { line: Size, message: Text }

// A line that doesn't begin with one of these begins with a section's name.
type Keyword = clearance | section | start | march | via | limit

pub fn parse(bytes: [u8]) -> Chart {
  var reader = Reader {}
  unified = with_lf_endings(bytes)
  lines = unified.split('\n').list()
  for index, line in lines {
    reader.line = index + 1
    words = words_of(line.utf8() else fail reader.invalid("the line isn't UTF-8"))
    if is_skipped(words) { continue }

    // Such a limit could mean the march before it or the one after.
    keyword = keyword_of(words[0])
    if keyword == :limit and begins_with_march(lines[index + 1..]) {
      fail reader.invalid(
        "a limit can't come just before a march, so put it just under its own `march` line"
      )
    }

    reader.read_line(keyword, words) catch Mistake(mistake) { fail reader.invalid(mistake.message) }
  }

  reader.finish()
}

// Whether the line is blank or a comment.
fn is_skipped(words: [Word]) -> Bool { words.is_empty() or words[0].text.starts_with("#") }

fn keyword_of(word: Word) -> Keyword? { Keyword.from_name(word.text.lower_ascii()) }

// Whether the first of these lines that isn't skipped is a `march`.
fn begins_with_march(lines: [[u8]]) -> Bool {
  for line in lines {
    words = words_of(line.utf8_lossy())
    if not is_skipped(words) { return keyword_of(words[0]) == :march }
  }

  false
}

// What's been read so far.
type Reader {
  line: Size = 1,
  clearance: Length? = none,
  sections: Map<Text, Section> = Map(),  // by `key_of` each name
  start_title: Text? = none,
  band: Band = Band {},
  pictures: List<Picture> = [],  // those that have ended
  open: OpenPicture? = none,     // the one that's being read, from the first `march` on
}

type OpenPicture {
  picture: Picture,
  line: Size,                // of its `march`
  vias: List<ViaLine> = [],  // They're checked at its end, since a pin may come later.
}

data ViaLine { player: Size, line: Size }

fn Reader.invalid(self, take message: Text) -> InvalidChart {
  InvalidChart { line: @line, message }
}

fn Reader.read_line(edit self, keyword: Keyword?, words: [Word]) {
  match keyword {
    some(:clearance) => @read_clearance(words)
    some(:section) => @read_section(words)
    some(:start) => @read_start(words)
    some(:march) => @read_march(words)
    some(:via) => @read_via(words)
    some(:limit) => @read_limit(words)
    none => @read_place(words)
  }
}

fn Reader.read_clearance(edit self, words: [Word]) {
  [_, distance] = words else fail Mistake("expected `clearance DISTANCE`")
  if @clearance is not none { fail Mistake("there's already a clearance") }
  @clearance = numbers.length(distance)
}

fn Reader.read_section(edit self, words: [Word]) {
  [_, Word { text: name, .. }, limit] =
    words else fail Mistake("expected `section NAME STRIDE-LIMIT`, with a name of one word")
  key = key_of(name)
  if Keyword.from_name(key) is not none or key.is_empty() or key.starts_with("#") {
    fail Mistake("a section can't be named {name}")
  }

  if @sections.has(key) { fail Mistake("there's already a section named {name}") }
  @sections[key] = Section { name, stride_limit: numbers.length(limit) }
}

fn Reader.read_start(edit self, words: [Word]) {
  if words.size < 2 { fail Mistake("expected `start TITLE`") }
  if @start_title is not none { fail Mistake("there's already a start") }
  @start_title = joined(words[1..])
}

fn Reader.read_march(edit self, words: [Word]) {
  if words.size < 4 or not words[2].text.equals_no_case_ascii("to") {
    fail Mistake("expected `march COUNTS to TITLE`")
  }

  if @band.players.is_empty() { fail Mistake("expected `start TITLE` and its players first") }

  @close_picture()

  counts = numbers.counts(words[1])
  if ends_with_limit(words[3..]) {
    fail Mistake("a title can't end with a limit, so put it on its own line, just under this one")
  }

  vias = List<Point?>.filled(@band.players.size, none)
  @open = OpenPicture { picture: Picture { title: joined(words[3..]), counts, vias }, line: @line }
}

fn ends_with_limit(title: [Word]) -> Bool {
  title.last_items(2) is [word, length]
    and keyword_of(word) == :limit
    and numbers.is_length(length.text)
}

fn Reader.read_via(edit self, words: [Word]) {
  if words.size < 4 { fail Mistake("expected `via X Y NAME`") }
  edit open = @open else fail Mistake("expected `march COUNTS to TITLE` first")

  at = numbers.point(words[1], words[2])
  player = @band.player_named(joined(words[3..]))
  if open.picture.vias[player] is not none {
    fail Mistake("{@band.players[player].name} already has a halfway point in this picture")
  }

  open.picture.vias[player] = at
  open.vias.push(ViaLine { player, line: @line })
}

fn Reader.read_limit(edit self, words: [Word]) {
  [_, limit] = words else fail Mistake("expected `limit LENGTH`")
  edit open = @open else fail Mistake("expected `march COUNTS to TITLE` first")
  if open.picture.limit is not none { fail Mistake("there's already a limit in this picture") }
  open.picture.limit = numbers.length(limit)
}

// Reads a player in the starting picture, or a spot in a later one.
fn Reader.read_place(edit self, words: [Word]) {
  section = @sections.get(key_of(words[0].text))
    else fail Mistake("there's no section named {words[0].text}")
  if @start_title is none { fail Mistake("expected `start TITLE` first") }
  if words.size < 3 { fail Mistake("expected an x and a y after the section") }

  at = numbers.point(words[1], words[2])
  name = joined(words[3..])
  edit open = @open else return @band.add(Player { name, section, at })
  pinned_player: Size? = if key_of(name).is_empty() {
    none
  } else {
    @band.player_to_pin(name, section, open.picture)
  }

  open.picture.spots.push(Spot { section, at, pinned_player })
}

fn Reader.close_picture(edit self) {
  open = @open.take() else return
  @check_spots(open)
  @check_vias(open)
  @pictures.push(take open.picture)
}

fn Reader.check_spots(self, open: OpenPicture) {
  for _, section in @sections {
    players = @band.players.count(player => player.section == section)
    spots = open.picture.spots.count(spot => spot.section == section)
    if spots != players {
      has = spots.with_noun("spot", "spots")
      needs = players.with_noun("player", "players")
      fail InvalidChart {
        line: open.line,
        message: "{section.name} has {needs}, but {has} in {open.picture.title}",
      }
    }
  }
}

fn Reader.check_vias(self, open: OpenPicture) {
  via = open.vias.first_where(via => not open.picture.pins(via.player)) else return
  fail InvalidChart {
    line: via.line,
    message: "{@band.players[via.player].name} has a halfway point, but isn't pinned in this picture",
  }
}

fn Reader.finish(edit self) -> Chart {
  @close_picture()
  clearance = @clearance else fail @invalid("the chart ends without a `clearance DISTANCE`")
  start_title = @start_title else fail @invalid("the chart ends without a `start TITLE`")
  if @pictures.is_empty() {
    fail @invalid("the chart ends without a `march COUNTS to TITLE`")
  }

  Chart { clearance, start_title, players: @band.players, pictures: @pictures }
}

// The players in the starting picture.
type Band {
  players: List<Player> = [],
  indexes: Map<Text, Size> = Map(),  // by `key_of` each name
}

fn Band.add(edit self, take player: Player) {
  key = key_of(player.name)
  if key.is_empty() {
    fail Mistake("a player in the starting picture needs a name")
  }

  if @indexes.has(key) { fail Mistake("there's already a player named {player.name}") }

  @indexes[key] = @players.size
  @players.push(player)
}

fn Band.player_named(self, name: Str) -> Size {
  @indexes.get(key_of(name)) else fail Mistake("there's no player named {name}")
}

fn Band.player_to_pin(self, name: Str, section: Section, picture: Picture) -> Size {
  index = @player_named(name)
  player = @players[index]
  if player.section != section {
    fail Mistake("{player.name} plays {player.section.name}, not {section.name}")
  }

  if picture.pins(index) {
    fail Mistake("{player.name} is already pinned in this picture")
  }

  index
}
