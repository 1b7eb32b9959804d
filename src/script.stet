// Keystrokes written out as text, for the C module to record.
import ./journal { Record, TillDay }
import ./keys
import ./text_file

pub type Problem = bad_heading | no_heading | unknown_key(Text)
pub data BadLine { line_number: Int, problem: Problem }
pub data NoDays {}

const example = "DAY 2026-03-02 SHOP 1 TILL 1"

pub BadLine is Shown {
  fn text(self) -> Text {
    reason = match @problem {
      :bad_heading => "expected a heading like {example}, with a shop to 65535 and a till to 255"
      :no_heading => "keys have to come after a heading like {example}"
      :unknown_key(word) => "there's no key called {word}"
    }

    "line {@line_number}: {reason}"
  }
}

pub NoDays is Shown {
  fn text(self) -> Text { "there's no heading like {example}" }
}

fn parse_heading(words: [Str]) -> TillDay? {
  ["day", date, "shop", shop, "till", till] = words else return none
  TillDay.parse(date, shop, till)
}

// Each heading starts a record. Unlike receipts, a script may only have ASCII spaces between words.
pub fn parse(text: Str) -> List<Record> {
  var records = List<Record>()
  text_file.each_line(text, :ascii, (line_number, words) => {
    if words[0] == "day" {
      day = parse_heading(words) else fail BadLine { line_number, problem: :bad_heading }
      records.push(Record { day, keys: [] })
    } else {
      edit current = records.last() else fail BadLine { line_number, problem: :no_heading }
      current.keys += keys.from_words(words) catch e {
        fail BadLine { line_number, problem: :unknown_key(e.word) }
      }
    }
  })

  if records.is_empty() { fail NoDays {} }
  records
}
