// Reads the numbers in a chart. One that's out of range or too fine is refused, and never rounded.
import ./geometry { Coordinate, Counts, Length, Point, Units, max_counts, max_length }
import ./words { Mistake, Word }

pub fn counts(word: Word) -> Counts {
  text = number_text(word)
  parse_counts(text)
    else fail Mistake("{text} isn't a whole number of counts from 1 to {max_counts}")
}

pub fn length(word: Word) -> Length { Length(thousandths(word, lowest: 0)) }

pub fn point(x: Word, y: Word) -> Point {
  Point { x: thousandths(x, lowest: -max_length), y: thousandths(y, lowest: -max_length) }
}

pub fn is_length(text: Str) -> Bool { parse_thousandths(text, lowest: 0) is not none }

fn thousandths(word: Word, lowest: Coordinate) -> Coordinate {
  text = number_text(word)
  if parse_thousandths(text, lowest) is some(number) { return number }

  range = "from {lowest / 1000} to {max_length / 1000}"
  fail Mistake("{text} isn't a number {range} with at most 3 decimal places")
}

// The text of a word that's in a number's place.
fn number_text(word: Word) -> Text {
  if word.had_soft_hyphen {
    advice = "delete it or type a minus sign in its place"
    fail Mistake("there's a soft hyphen (U+00AD) in or beside {word.text}, so {advice}")
  }

  word.text
}

fn parse_counts(text: Str) -> Counts? { Counts.of(try text.to_int()) }

fn parse_thousandths(text: Str, lowest: Coordinate) -> Coordinate? {
  number = try Units.read(text)
  if lowest <= number.units <= max_length { number.units } else { none }
}
