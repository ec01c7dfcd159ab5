// How figures are written.
import ../rules/gains { Strokes }

// An estimate doesn't deserve a second decimal place.
pub fn tenths(strokes: Strokes) -> Text {
  count = strokes.abs().div(10, :half_up).units
  "{if strokes < 0.00 and count > 0 { "−" } else { "" }}{count / 10}.{count % 10}"
}

expect tenths(1.75) == "1.8"
expect tenths(-0.04) == "0.0"
expect tenths(-12.26) == "−12.3"
