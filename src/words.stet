// Reads the words on a line of input.
import time
import unicode

// What's wrong with a line, in words for the person who wrote it.
pub data Mistake { message: Text }

pub type Count = Int where it >= 1
pub type Span = Duration where it >= 0s

// Splits a line into words, and drops its comment. That runs to the end, from a # that comes before
// any word or has a space on each side.
pub fn split(line: [u8]) -> List<Text> {
  // No word is lost or changed, unless the writer plainly began a comment there.
  claim if succeeds and line.utf8() is some(whole) {
    written = unicode.words(whole)
    result.size <= written.size
      and every at, word in result { word == written[at] }
      and (result.size == written.size
        or written[result.size] == "#"
        or (result.is_empty() and written[0].starts_with("#")))
  }

  text = line.utf8() else fail Mistake { message: "the line isn't UTF-8" }
  if unicode.trim(text).chars.any(is_line_break) {
    fail Mistake { message: "a line has to end with LF or CR LF" }
  }

  all = unicode.words(text).map(word => copy word)
  comment = all.find_where(word => word.has('#')) else return all
  if comment == 0 and all[0].starts_with("#") { return [] }

  // Taking box#2 or #A2 for a comment would lose the rest of the line's boxes.
  if all[comment] != "#" {
    fail Mistake {
      message: "a name can't hold a #, and to begin a comment here it needs a space on each side",
    }
  }

  all[..comment]
}

// An editor may show a new line at any of these, where we'd read on as if it were the same one.
fn is_line_break(char: Char) -> Bool {
  char is '\r' | '\u{b}' | '\u{c}' | '\u{85}' | '\u{2028}' | '\u{2029}'
}

pub fn count(word: Str) -> Count {
  if word.to_int() is some(number) and number >= 1 { return number }
  fail Mistake { message: "expected a whole number from 1 up, but got '{word}'" }
}

pub fn span(word: Str) -> Span {
  if time.parse_duration(word) is some(duration) and duration >= 0s { return duration }
  fail Mistake { message: "expected a time such as 45s or 1h30m, but got '{word}'" }
}

// Names are printed, and a box is written as ROOM/BOX.
pub fn name(word: Str) -> Text {
  if word.chars.any(char => char == '/' or char.is_unsafe_to_print()) {
    fail Mistake { message: "the name '{word}' has a slash or a control character" }
  }

  word
}

const max_run = 10_000

// Returns the names that a box's word stands for, so chair*2 gives chair1 and chair2.
pub fn box_names(word: Str) -> List<Text> {
  (stem, some(digits)) = word.cut('*') else return [word]
  if not stem.is_empty() and digits.parse_digits(10) is some(size) and 1 <= size <= max_run {
    return List.filled_by(Int(size), index => "{stem}{index + 1}")
  }

  fail Mistake {
    message: "expected NAME*COUNT with a count from 1 to {max_run.with_commas()}, but got '{word}'",
  }
}
