// Keystrokes written out as text, for the C module to record.
import ./journal { Record, TillDay }
import ./keys
import ./text_file

pub type Problem = bad_heading | no_heading | unknown_key(Text)
pub data BadLine { line_number: Int, problem: Problem }
pub data NoDays {}

const example = "DAY 2026-03-02 SHOP 1 TILL 1"

pub BadLine is Shown {
  fn text(self) -> Text {
    reason = match @problem {
      :bad_heading => "expected a heading like {example}, with a shop to 65535 and a till to 255"
      :no_heading => "keys have to come after a heading like {example}"
      :unknown_key(word) => "there's no key called {word}"
    }

    "line {@line_number}: {reason}"
  }
}

pub NoDays is Shown {
  fn text(self) -> Text { "there's no heading like {example}" }
}

fn parse_heading(line: Str) -> TillDay? {
  ["day", date, "shop", shop, "till", till] = line.words().list() else return none
  TillDay.parse(date, shop, till)
}

// Each heading starts a record, and # starts a comment.
pub fn parse(text: Str) -> List<Record> {
  var records = List<Record>()
  for index, whole_line in text_file.lines(text) {
    line_number = index + 1
    line = whole_line.cut('#').0.lower_ascii()
    first_word = line.words().first() else continue
    if first_word == "day" {
      day = parse_heading(line) else fail BadLine { line_number, problem: :bad_heading }
      records.push(Record { day, keys: [] })
      continue
    }

    edit current = records.last() else fail BadLine { line_number, problem: :no_heading }
    current.keys += keys.parse(line) catch e {
      fail BadLine { line_number, problem: :unknown_key(e.word) }
    }
  }

  if records.is_empty() { fail NoDays {} }
  records
}
