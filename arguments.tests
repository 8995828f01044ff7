import ./tests/office { complain_of_slash }

test "text is kept as it was typed, and can't be empty" {
  expect Kind.text.parse(" two words ") == :text(" two words ")
  expect Kind.text.parse(" ") == :text(" ")
  expect Kind.text.parse("") fails :needs_text
}

test "checked text follows the app's rule alone" {
  name = Kind.checked_text(complain_of_slash)
  expect name.parse("a.txt") == :text("a.txt")
  expect name.parse("") == :text("")
  expect name.parse("a/b") fails :failed_check("No slashes")
}

test "an integer has to be whole and in range" {
  offset = Kind.integer(-5, 10)
  expect offset.parse("-5") == :integer(-5)
  expect offset.parse("\u{a0}+10 ") == :integer(10)

  bad = each("", "-6", "11", "1.0", "1 0", "ten", "99999999999999999999")
  expect offset.parse(bad) fails :needs_integer(-5, 10)
}

test "a number has to be in range" {
  zoom = Kind.number(0.25, 4.0)
  expect zoom.parse(".25") == :number(0.25)
  expect zoom.parse(" 4 ") == :number(4.0)
  expect zoom.parse(each("", "0.24", "4.01", "1,5")) fails :needs_number(_, _)
}

test "a number is finite even if its range isn't" {
  anything = Kind.number(-F64.infinity(), F64.infinity())
  expect anything.parse(each("nan", "inf", "1e999")) fails :needs_number(_, _)
}

test "a refusal says what to type" {
  expect "{Refusal.needs_integer(1, 80)}" == "Type a whole number from 1 to 80"
  expect "{Refusal.needs_number(0.25, 4.0)}" == "Type a number from 0.25 to 4"
  expect "{Refusal.needs_text}" == "Type something first"
  expect "{Refusal.needs_row}" == "There's nothing to pick"
  expect "{Refusal.not_optional}" == "This can't be left out"
  expect "{Refusal.failed_check("No slashes")}" == "No slashes"
}
