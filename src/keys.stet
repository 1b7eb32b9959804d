// The keys on a till, and the codes that a journal saves them as.

pub type Digit = u8 where it <= 9

// The cases of these two are in the order of their codes.
pub type Action = tag | void | refund | correct | bundle | discount | clear | cancel | total
pub type Department = clothes | shoes | books | music | toys | homeware | furniture | other

pub type Keystroke = digit(Digit) | action(Action) | department(Department)

const first_action_code = 10
const first_department_code = 19

pub fn Keystroke.code(self) -> u8 {
  match self {
    :digit(digit) => digit
    :action(action) => u8(first_action_code + Int(action))
    :department(department) => u8(first_department_code + Int(department))
  }
}

pub fn Keystroke.from_code(code: Size) -> Keystroke? {
  claim if result is some(key) { key.code() == code }
  claim every key: Keystroke {
    if key.code() == code { result == key }
  }

  if code < first_action_code { return :digit(u8(code)) }
  if code < first_department_code { return :action(Action.all[code - first_action_code]) }
  :department(try Department.all.get(code - first_department_code))
}

// Reads lower-case words such as "17", "tag" and "books". A number is a key for each digit.
pub fn from_words(words: [Str]) -> List<Keystroke> {
  var keys = List<Keystroke>()
  for word in words {
    if Action.from_name(word) is some(action) {
      keys.push(:action(action))
    } else if Department.from_name(word) is some(department) {
      keys.push(:department(department))
    } else {
      for byte in word.bytes {
        if not byte.is_digit() { fail UnknownKey { word } }
        keys.push(:digit(byte - '0'))
      }
    }
  }

  keys
}

pub data UnknownKey { word: Text }

expect from_words(["17", "tag", "books"])
  == [:digit(1), :digit(7), :action(:tag), :department(:books)]

expect from_words(["4.50", "books"]) fails UnknownKey { word: "4.50" }
