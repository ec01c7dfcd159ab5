// A figure that's shown in tenths. It's never made from hundredths, since 0.647 would then go to
// 0.65 and on to 0.7. Its nine places drop only the noise of the floats that it's worked out in.
pub type Precise = Decimal(9)

pub const units_in_one = 1_000_000_000
const units_in_tenth = 100_000_000

// The other claims count in these too, so they're checked against the type.
claim Precise.units(units_in_one) == 1.0 and Precise.units(units_in_tenth) == 0.1

pub fn precise(figure: F64) -> Precise {
  Precise.from_float(figure, :half_even) else panic("a figure isn't finite")
}

// The nearest number of tenths. A tie goes away from zero.
pub fn count_tenths(figure: Precise) -> Int {
  claim (units_in_tenth * result - figure.units).abs() <= units_in_tenth / 2

  figure.div(units_in_tenth, :half_up).units
}
