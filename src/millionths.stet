// Numbers of six decimal places, as a user types them and the legend prints them.

pub type Millionths = Decimal(6)

// Returns the nearest count of millionths, with a half going away from 0. It goes by the number's
// decimal digits, since the float for a half, such as 0.2559085, may be just under it.
pub fn nearest(number: F64) -> Int {
  Millionths.from_float(number, :half_up)?.units else panic("an option is from -180 to 180")
}
