// Percentages of a company, which are exact to four decimal places.

// Any number of percentage points, such as a total.
pub type Points = Decimal(4)

pub const whole: Points = 100

// The size of a stake, of a trade or of a threshold.
pub data Percent { points: Points } where 0 < points <= whole

pub fn Percent.of(points: Points) -> Percent? {
  if 0 < points <= whole { Percent { points } } else { none }
}

// An unsized stake adds nothing to a total.
pub fn points_in(size: Percent?) -> Points { size?.points else 0 }

pub const form = "must be above 0 and at most 100, in digits with up to four after a point"

pub Percent is Shown, FromText {
  misfit = form

  fn text(self) -> Text { printed(@points) }
  fn read(text: Str) -> Percent? { parse(text) }
}

pub fn printed(points: Points) -> Text { points.text().without_trailing_zeros() }

fn are_digits(text: [u8]) -> Bool { not text.is_empty() and text.all(byte => byte.is_digit()) }

// `Points.read` alone would also take a sign, an exponent, `.5`, `5.` and `5.00000`.
pub fn parse(text: [u8]) -> Percent? {
  (integer, fraction) = text.cut('.')
  if not are_digits(integer) { return none }
  if fraction is some(digits) and not (are_digits(digits) and digits.size <= 4) { return none }
  Percent.of(try Points.read(try text.utf8()))
}
