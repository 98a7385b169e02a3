// Reads a chart, which is the arranger's file of sections and pictures. README.md has the format.
import ./geometry { Counts, Length, Point }
import ./numbers { InvalidNumber }
import ./transition { Player, Section, Spot }
import ./words { Word, joined, key_of, with_lf_endings, words_of }

// A picture after the first. It has as many spots for each section as that section has players.
pub data Picture {
  title: Text,
  counts: Counts,
  vias: List<Point?>,  // each player's halfway point on the march to it, if they have one
  spots: List<Spot> = [],
  limit: Length? = none,  // the longest stride for anyone on the march to it
}

pub data Chart {
  clearance: Length,
  start_title: Text,
  players: List<Player>,
  pictures: List<Picture>,
}

pub data InvalidChart { line: Size, message: Text }

// A line that doesn't begin with one of these begins with a section's name.
type Keyword = clearance | section | start | march | via | limit

pub fn parse(bytes: [u8]) -> Chart {
  var reader = Reader {}
  unified = with_lf_endings(bytes)
  lines = unified.split('\n').list()
  for index, line in lines {
    reader.line = index + 1
    words = words_of(line.utf8() else fail reader.invalid("the line isn't UTF-8"))
    if is_skipped(words) { continue }

    // Such a limit could mean the march before it or the one after.
    keyword = keyword_of(words[0])
    if keyword == :limit and begins_with_march(lines[index + 1..]) {
      fail reader.invalid(
        "a limit can't come just before a march, so put it just under its own `march` line"
      )
    }

    reader.read_line(keyword, words) catch InvalidNumber(number) {
      fail reader.invalid(number.message)
    }
  }

  reader.finish()
}

// Whether the line is blank or a comment.
fn is_skipped(words: [Word]) -> Bool { words.is_empty() or words[0].text.starts_with("#") }

fn keyword_of(word: Word) -> Keyword? { Keyword.from_name(word.text.lower_ascii()) }

// Whether the first of these lines that isn't skipped is a `march`.
fn begins_with_march(lines: [[u8]]) -> Bool {
  for line in lines {
    words = words_of(line.utf8_lossy())
    if not is_skipped(words) { return keyword_of(words[0]) == :march }
  }

  false
}

// What's been read so far. The maps are keyed by `key_of`.
type Reader {
  line: Size = 1,
  clearance: Length? = none,
  sections: Map<Text, Section> = Map(),
  start_title: Text? = none,
  players: List<Player> = [],
  player_indexes: Map<Text, Size> = Map(),
  pictures: List<Picture> = [],
  picture_line: Size = 1,  // where the last of `pictures` began
  vias: List<Via> = [],    // in that picture. They wait for its end, since a pin may come later.
}

data Via { player: Size, at: Point, line: Size }

fn Reader.invalid(self, take message: Text) -> InvalidChart {
  InvalidChart { line: @line, message }
}

fn Reader.read_line(edit self, keyword: Keyword?, words: [Word]) {
  match keyword {
    some(:clearance) => @read_clearance(words)
    some(:section) => @read_section(words)
    some(:start) => @read_start(words)
    some(:march) => @read_march(words)
    some(:via) => @read_via(words)
    some(:limit) => @read_limit(words)
    none => @read_place(words)
  }
}

fn Reader.read_clearance(edit self, words: [Word]) {
  [_, distance] = words else fail @invalid("expected `clearance DISTANCE`")
  if @clearance is not none { fail @invalid("there's already a clearance") }
  @clearance = numbers.length(distance)
}

fn Reader.read_section(edit self, words: [Word]) {
  [_, Word { text: name, .. }, limit] =
    words else fail @invalid("expected `section NAME STRIDE-LIMIT`, with a name of one word")
  key = key_of(name)
  if Keyword.from_name(key) is not none or key.is_empty() or key.starts_with("#") {
    fail @invalid("a section can't be named {name}")
  }

  if @sections.has(key) { fail @invalid("there's already a section named {name}") }
  @sections[key] = Section { name, stride_limit: numbers.length(limit) }
}

fn Reader.read_start(edit self, words: [Word]) {
  if words.size < 2 { fail @invalid("expected `start TITLE`") }
  if @start_title is not none { fail @invalid("there's already a start") }
  @start_title = joined(words[1..])
}

fn Reader.read_march(edit self, words: [Word]) {
  if words.size < 4 or not words[2].text.equals_no_case_ascii("to") {
    fail @invalid("expected `march COUNTS to TITLE`")
  }

  if @players.is_empty() {
    fail @invalid("expected `start TITLE` and its players first")
  }

  @finish_last_picture()

  counts = numbers.counts(words[1])
  if ends_with_limit(words[3..]) {
    fail @invalid("a title can't end with a limit, so put it on its own line, just under this one")
  }

  vias = List<Point?>.filled(@players.size, none)
  @pictures.push(Picture { title: joined(words[3..]), counts, vias })
  @picture_line = @line
}

fn ends_with_limit(title: [Word]) -> Bool {
  title.last_items(2) is [word, length]
    and keyword_of(word) == :limit
    and numbers.is_length(length.text)
}

fn Reader.read_via(edit self, words: [Word]) {
  if words.size < 4 { fail @invalid("expected `via X Y NAME`") }
  if @pictures.is_empty() { fail @invalid("expected `march COUNTS to TITLE` first") }

  at = numbers.point(words[1], words[2])
  player = @player_named(joined(words[3..]))
  if @vias.any(via => via.player == player) {
    fail @invalid("{@players[player].name} already has a halfway point in this picture")
  }

  @vias.push(Via { player, at, line: @line })
}

fn Reader.read_limit(edit self, words: [Word]) {
  [_, limit] = words else fail @invalid("expected `limit LENGTH`")
  picture = @pictures.last() else fail @invalid("expected `march COUNTS to TITLE` first")
  if picture.limit is not none { fail @invalid("there's already a limit in this picture") }
  @pictures[@pictures.size - 1].limit = numbers.length(limit)
}

// Reads a player in the starting picture, or a spot in a later one.
fn Reader.read_place(edit self, words: [Word]) {
  section = @sections.get(key_of(words[0].text))
    else fail @invalid("there's no section named {words[0].text}")
  if @start_title is none { fail @invalid("expected `start TITLE` first") }
  if words.size < 3 { fail @invalid("expected an x and a y after the section") }

  at = numbers.point(words[1], words[2])
  name = joined(words[3..])
  if @pictures.is_empty() {
    @add_player(Player { name, section, at })
  } else {
    pinned_player: Size? = if key_of(name).is_empty() {
      none
    } else {
      @player_to_pin(name, section)
    }

    @pictures[@pictures.size - 1].spots.push(Spot { section, at, pinned_player })
  }
}

fn Reader.add_player(edit self, take player: Player) {
  key = key_of(player.name)
  if key.is_empty() {
    fail @invalid("a player in the starting picture needs a name")
  }

  if @player_indexes.has(key) {
    fail @invalid("there's already a player named {player.name}")
  }

  @player_indexes[key] = @players.size
  @players.push(player)
}

fn Reader.player_named(self, name: Str) -> Size {
  @player_indexes.get(key_of(name)) else fail @invalid("there's no player named {name}")
}

fn Reader.player_to_pin(self, name: Str, section: Section) -> Size {
  index = @player_named(name)
  player = @players[index]
  if player.section != section {
    fail @invalid("{player.name} plays {player.section.name}, not {section.name}")
  }

  if @pictures[@pictures.size - 1].spots.any(spot => spot.pinned_player == index) {
    fail @invalid("{player.name} is already pinned in this picture")
  }

  index
}

fn Reader.check_last_picture(self) {
  picture = @pictures.last() else return
  for _, section in @sections {
    players = @players.count(player => player.section == section)
    spots = picture.spots.count(spot => spot.section == section)
    if spots != players {
      has = spots.with_noun("spot", "spots")
      needs = players.with_noun("player", "players")
      fail InvalidChart {
        line: @picture_line,
        message: "{section.name} has {needs}, but {has} in {picture.title}",
      }
    }
  }
}

// Checks the picture, and gives each of its halfway points to its player.
fn Reader.finish_last_picture(edit self) {
  @check_last_picture()
  for via in @vias {
    edit picture = @pictures[@pictures.size - 1]
    if not picture.spots.any(spot => spot.pinned_player == via.player) {
      name = @players[via.player].name
      fail InvalidChart {
        line: via.line,
        message: "{name} has a halfway point, but isn't pinned in this picture",
      }
    }

    picture.vias[via.player] = via.at
  }

  @vias.clear()
}

fn Reader.finish(edit self) -> Chart {
  @finish_last_picture()
  clearance = @clearance else fail @invalid("the chart ends without a `clearance DISTANCE`")
  start_title = @start_title else fail @invalid("the chart ends without a `start TITLE`")
  if @pictures.is_empty() {
    fail @invalid("the chart ends without a `march COUNTS to TITLE`")
  }

  Chart { clearance, start_title, players: @players, pictures: @pictures }
}
