// How the page writes its numbers and dates.
import locale
import time { Date }
import ../rules/elo { Wins }
import ../rules/record { Record }

pub fn signed(number: Int) -> Text { "{sign(number)}{number.abs()}" }

pub fn wins(amount: Wins) -> Text {
  hundredths = amount.hundredths()
  "{hundredths / 100}.{(hundredths % 100).zero_pad(2)}"
}

pub fn signed_wins(amount: Wins) -> Text { "{sign(amount.hundredths())}{wins(amount.abs())}" }

pub fn won_lost(record: Record) -> Text { "{record.wins}–{record.losses}" }

// It's none if there's no limit on either side.
pub fn days(first_day: Date?, last_day: Date?) -> Text? {
  match (first_day, last_day) {
    (none, none) => none
    (none, some(last)) => "Until {locale.date(last)}"
    (some(first), none) => "From {locale.date(first)}"
    (some(first), some(last)) => "{locale.date(first)} to {locale.date(last)}"
  }
}

fn sign(number: Int) -> Str {
  if number > 0 { "+" } else if number < 0 { "−" } else { "" }
}

// The wins above or below what was expected, colored by which it is.
pub view Margin(cost: Wins) {
  shown = cost.hundredths()

  <span class="margin" class.ahead={shown < 0} class.behind={shown > 0}>{signed_wins(-cost)}</span>
}

expect [signed(16), signed(0), signed(-5)] == ["+16", "0", "−5"]
expect [signed_wins(1.44), signed_wins(0), signed_wins(-0.05)] == ["+1.44", "0.00", "−0.05"]

expect [signed_wins(0.995), signed_wins(-0.004999), signed_wins(-0.495)]
  == ["+1.00", "0.00", "−0.50"]
