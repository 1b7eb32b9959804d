// Divides scripts and receipts into lines and words, however they were saved.
import unicode

// Which characters separate words. Any other space is part of a word, so its line isn't blank.
pub type Spaces = ascii | unicode

// Joining files puts their byte order marks at the starts of lines, and an empty file adds another.
fn without_marks(line: Str) -> Str {
  var rest = line
  while rest.strip_prefix("\u{feff}") is some(after) { rest = after }
  rest
}

// LF, CR LF and a bare CR each end one line. `Str.lines` alone misses the last, so a comment would
// swallow the lines after it.
fn lines(text: Str) -> List<Str> {
  var found = List<Str>()
  for stretch in text.lines() {
    for line in stretch.split('\r') { found.push(without_marks(line)) }
  }

  found
}

expect lines("a\nb\r\nc\rd") == ["a", "b", "c", "d"]
expect lines("a\n\rb\r\r\nc\r\rd") == ["a", "", "b", "", "c", "", "d"]
expect lines("a\r\u{feff}\n\u{feff}\u{feff}b\u{feff}") == ["a", "", "b\u{feff}"]

// Passes on each line's number, counting from 1, and its words, in lower case. Anything after # is
// left out, and so are lines that then have no words.
pub fn each_line<E>(text: Str, spaces: Spaces, handle: fn(Size, [Str]) fails E) {
  for index, line in lines(text) {
    lowered = line.cut('#').0.lower_ascii()
    words = match spaces {
      :ascii => lowered.words().list()
      :unicode => unicode.words(lowered)
    }

    if not words.is_empty() { handle(index + 1, words) }
  }
}
