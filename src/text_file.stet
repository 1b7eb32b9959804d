// Divides scripts and receipts into lines, however they were saved.

// LF, CR LF and a bare CR each end one line. `Str.lines` alone misses the last, so a comment would
// swallow the lines after it.
pub fn lines(text: Str) -> List<Str> {
  var found = List<Str>()
  for stretch in text.lines() {
    for line in stretch.split('\r') { found.push(line) }
  }

  found
}

expect lines("a\nb\r\nc\rd") == ["a", "b", "c", "d"]
expect lines("a\n\rb\r\r\nc\r\rd") == ["a", "", "b", "", "c", "", "d"]
