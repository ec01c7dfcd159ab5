// How figures are written.
import ../rules/gains { Strokes }
import ../rules/precise { Precise, count_tenths }
import ../rules/round { Round }

// An estimate doesn't deserve a second decimal place.
pub fn tenths(figure: Precise) -> Text {
  count = count_tenths(figure)
  "{if count < 0 { "−" } else { "" }}{count.abs() / 10}.{count.abs() % 10}"
}

pub fn signed(gain: Strokes) -> Text {
  if gain > 0.00 { "+{gain}" } else if gain < 0.00 { "−{gain.abs()}" } else { "0.00" }
}

// The class that colors a gain or a loss.
pub fn tone(gain: Strokes) -> Literal {
  if gain > 0.00 { "gain" } else if gain < 0.00 { "loss" } else { "even" }
}

pub fn against_par(over: Int) -> Text {
  if over > 0 { "+{over}" } else if over < 0 { "−{-over}" } else { "E" }
}

// Such as "16 finished, 1 picked up, 1 to log".
pub fn progress(round: Round) -> Text {
  var text = "{round.count_finished()} finished"
  if round.count_abandoned() > 0 { text += ", {round.count_abandoned()} picked up" }
  if round.count_open() > 0 { text += ", {round.count_open()} to log" }
  text
}

expect [3, 0, -1].map(against_par).join(" ") == "+3 E −1"
expect tenths(1.75) == "1.8"
expect tenths(0.647) == "0.6"
expect tenths(-0.04) == "0.0"
expect tenths(-12.26) == "−12.3"
expect tenths(-0.05) == "−0.1"
expect against_par(1) == "+1"
expect [tone(0.01), tone(0.00), tone(-0.01)] == ["gain", "even", "loss"]
