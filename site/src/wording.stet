// Words that several screens use.

pub fn nth_choice(number: Int) -> Text {
  "{number}{ordinal_suffix(number % 100, number % 10)} choice"
}

table ordinal_suffix(last_two: Int, last_digit: Int) -> Str {
  11..=13 | _ => "th"
  _       | 1 => "st"
  _       | 2 => "nd"
  _       | 3 => "rd"
  _       | _ => "th"
}

expect [1, 2, 3, 4].map(nth_choice) == ["1st choice", "2nd choice", "3rd choice", "4th choice"]
expect nth_choice(12) == "12th choice" and nth_choice(21) == "21st choice"
