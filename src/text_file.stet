// Divides scripts and receipts into lines, however they were saved.

// Joining files puts their byte order marks at the starts of lines, and an empty file adds another.
fn without_marks(line: Str) -> Str {
  var rest = line
  while rest.strip_prefix("\u{feff}") is some(after) { rest = after }
  rest
}

// LF, CR LF and a bare CR each end one line. `Str.lines` alone misses the last, so a comment would
// swallow the lines after it.
pub fn lines(text: Str) -> List<Str> {
  var found = List<Str>()
  for stretch in text.lines() {
    for line in stretch.split('\r') { found.push(without_marks(line)) }
  }

  found
}

expect lines("a\nb\r\nc\rd") == ["a", "b", "c", "d"]
expect lines("a\n\rb\r\r\nc\r\rd") == ["a", "", "b", "", "c", "", "d"]
expect lines("a\r\u{feff}\n\u{feff}\u{feff}b\u{feff}") == ["a", "", "b\u{feff}"]
