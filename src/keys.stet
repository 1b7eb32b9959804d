// The keys on a till, and the codes that a journal saves them as.

pub type Digit = u8 where it <= 9

// The cases of these two are in the order of their codes.
pub type Action = tag | void | refund | correct | bundle | discount | clear | cancel | total
pub type Department = clothes | shoes | books | music | toys | homeware | furniture | other

pub type Keystroke = digit(Digit) | action(Action) | department(Department)

const first_action_code = 10
const first_department_code = 19

pub fn Keystroke.code(self) -> u8 {
  match self {
    :digit(digit) => digit
    :action(action) => u8(first_action_code + Int(action))
    :department(department) => u8(first_department_code + Int(department))
  }
}
