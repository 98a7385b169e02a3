// Cleans up text that may have been pasted from anywhere, so that it can be read as lines of words.
import printf
import unicode

// What ends a line, besides LF. CR LF has to come first, so that it counts as one.
const other_line_endings: List<Text> = [
  "\r\n",
  "\r",
  "\u{b}",
  "\u{c}",
  "\u{85}",
  "\u{2028}",
  "\u{2029}",
]

pub fn with_lf_endings(bytes: [u8]) -> List<u8> {
  var unified = copy bytes
  for ending in other_line_endings { unified = unified.replace(ending, "\n") }
  unified
}

// A word without its stray characters. Some editors show one of those, the soft hyphen, as a minus
// sign, so it can't just be dropped from a number.
pub data Word {
  text: Text,
  had_soft_hyphen: Bool,  // in it, at either end, or alone before it
}

// Something that's wrong with a line's words. Whoever is reading the line adds its number.
pub data Mistake { message: Text }

pub fn Mistake.new(take message: Text) -> Mistake { Mistake { message } }

pub fn words_of(line: Str) -> List<Word> {
  var words = List<Word>(), had_soft_hyphen = false
  for typed in unicode.words(line) {
    if typed.contains("\u{ad}") { had_soft_hyphen = true }
    text = without(typed, c => is_stray(c))
    if text.is_empty() { continue }
    words.push(Word { text, had_soft_hyphen })
    had_soft_hyphen = false
  }

  words
}

pub fn joined(words: [Word]) -> Text { words.map(word => word.text).join(" ") }

// Whether it's an invisible character that pasted text often has, such as a direction mark or a
// byte-order mark. Joiners and variation selectors aren't, since they shape the letters of a name.
fn is_stray(c: Char) -> Bool {
  is_joiner = c is '\u{200c}' | '\u{200d}'
  unicode.is_default_ignorable(c) and not is_joiner and unicode.category(c) is not :nonspacing_mark
}

// Names have the same key if they only differ in case, or in ways that the sheet wouldn't show.
pub fn key_of(name: Str) -> Text {
  visible = without(name, c => unicode.is_default_ignorable(c))
  unicode.name_key(printf.replace_control_chars(unicode.words(visible).join(" ")))
}

fn without(text: Str, is_unwanted: fn(Char) -> Bool) -> Text {
  var kept = ""
  for c in text.chars {
    if not is_unwanted(c) { kept.push_char(c) }
  }

  kept
}
