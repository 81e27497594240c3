fn answer(range: Range, text: Str) -> Text { "{range.read(text) catch bad { return bad.reason }}" }

test "a whole number is taken from one end of its range to the other" {
  expect ["1", "15", "0", "16"].map(text => answer(whole(1, 15), text))
    == ["1", "15", "Enter 1 to 15.", "Enter 1 to 15."]
  expect answer(whole(1, 15), each("", "2.5")) == "Enter a whole number from 1 to 15."
}

test "a height is typed in metres, and taken in centimetres" {
  range = height(50, 3000)
  expect ["0.5", "30", "0.49", "30.01"].map(text => answer(range, text))
    == ["50", "3000", "Enter 0.50 to 30.00.", "Enter 0.50 to 30.00."]
  expect answer(range, each("", "4.125")) == "Enter 0.50 to 30.00, to two decimals at most."
}
