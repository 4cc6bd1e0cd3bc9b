import decimal

// Jordanian dinars, exact to the fils, which is a thousandth of one.
pub type Dinars = Decimal(3)

// The limits on what can be typed are there to keep every total exact.
pub const max_price: Dinars = 999.999
pub const max_budget: Dinars = 999_999_999

pub type Price = Dinars where 0 <= it <= max_price
pub type Budget = Dinars where 0 <= it <= max_budget

// An amount that's worked out, counted in fils. The dearest order that the
// limits allow is too much for Dinars to hold.
pub type Sum = distinct i128

pub fn as_sum(amount: Dinars) -> Sum { Sum(amount.units) }

pub fn Sum.units(self) -> i128 { i128(self) }

pub fn Sum.text(self) -> Text { decimal.text(@units(), Dinars.places) }
