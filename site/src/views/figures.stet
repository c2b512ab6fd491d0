// How the page writes its numbers.
import ../rules/record { Record }

pub fn signed(number: Int) -> Text { "{sign(number)}{number.abs()}" }

pub fn wins(hundredths: Int) -> Text { "{hundredths / 100}.{(hundredths % 100).zero_pad(2)}" }

pub fn signed_wins(hundredths: Int) -> Text { "{sign(hundredths)}{wins(hundredths.abs())}" }

pub fn won_lost(record: Record) -> Text { "{record.wins}–{record.losses}" }

fn sign(number: Int) -> Str {
  if number > 0 { "+" } else if number < 0 { "−" } else { "" }
}

// The wins above or below what was expected, colored by which it is.
pub view Margin(cost: Int) {
  <span class="margin" class.ahead={cost < 0} class.behind={cost > 0}>{signed_wins(-cost)}</span>
}

expect [signed(16), signed(0), signed(-5)] == ["+16", "0", "−5"]
expect [signed_wins(144), signed_wins(0), signed_wins(-5)] == ["+1.44", "0.00", "−0.05"]
