// Groups keystrokes into the entries that the cashier meant, by the rules in legacy/README.md.
import ./keys { Department, Keystroke }
import ./money { Amount, Money }

// The number on a donor's tags.
pub type Donor = Int where 1 <= it <= 9_999_999

// What's keyed for a sale, a void or a refund.
pub data Goods { donor: Donor?, department: Department, price: Amount }

pub fn Goods.tag(self) -> Text {
  if @donor is some(donor) { "donor {donor}" } else { "no tag" }
}

pub type Entry =
  | sale(Goods)
  | void(Goods)
  | refund(Goods)
  | discount(Amount)
  | correct
  | start_bundle
  | end_bundle(Amount)
  | cancel
  | total

type Mode = sale | void | refund

// A half-keyed entry.
type Keypad { number: Int where 0 <= it <= 9_999_999 = 0, donor: Donor? = none, mode: Mode = :sale }

// Returns the entry that this key finishes, if any.
fn Keypad.press(edit self, key: Keystroke) -> Entry? {
  // The old reader ignores tags, so it wouldn't notice one that went to the wrong item. Goods get
  // the last tag that was keyed for them, and no tag outlasts its entry.
  claim if result is some(:sale(goods) | :void(goods) | :refund(goods)) {
    goods.donor == old @donor and key == :department(goods.department)
  }

  claim match key {
    :action(:tag) => (@donor else 0) == old @number
    :digit(_) | :action(:void | :refund) => @donor == old @donor
    else => @donor is none
  }

  match key {
    :digit(digit) => if @number < 1_000_000 { @number = @number * 10 + digit }
    :action(:tag) => @donor = Donor.of(replace(edit @number, 0))
    :action(:void) => @mode = :void
    :action(:refund) => @mode = :refund
    :action(:clear) => _ = @finish()
    :action(:correct) => return @finish_as(:correct)
    :action(:cancel) => return @finish_as(:cancel)
    :action(:total) => return @finish_as(:total)
    :action(:discount) => return :discount(try @finish())
    :action(:bundle) => {
      return if @finish() is some(price) { :end_bundle(price) } else { :start_bundle }
    }
    :department(department) => {
      (donor, mode) = (@donor, @mode)
      goods = Goods { donor, department, price: try @finish() }
      return match mode {
        :sale => :sale(goods)
        :void => :void(goods)
        :refund => :refund(goods)
      }
    }
  }

  none
}

// Clears the keypad, and returns the amount that was on it, or none for 0.
fn Keypad.finish(edit self) -> Amount? {
  amount = Amount.of(Money.units(@number))
  self = Keypad {}
  amount
}

fn Keypad.finish_as(edit self, entry: Entry) -> Entry {
  self = Keypad {}
  entry
}

pub fn entries(keys: [Keystroke]) -> List<Entry> {
  var keypad = Keypad {}
  keys.filter_map(key => keypad.press(key))
}
