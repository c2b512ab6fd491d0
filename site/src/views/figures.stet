// How the page writes its numbers.

pub fn signed(number: Int) -> Text { "{sign(number)}{number.abs()}" }

fn sign(number: Int) -> Str {
  if number > 0 { "+" } else if number < 0 { "−" } else { "" }
}

expect [signed(16), signed(0), signed(-5)] == ["+16", "0", "−5"]
