// Pounds and pence.
pub type Money = Decimal(2)

// An amount that was keyed, which has at most seven digits.
pub type Amount = Money where 0.01 <= it <= 99_999.99
