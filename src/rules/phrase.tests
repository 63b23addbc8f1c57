// The number that the whole text spells, if it does.
fn number(text: Str) -> Int? {
  var phrase = Phrase(text)
  found = try phrase.accept_number()
  if phrase.is_done() { found } else { none }
}

test "numbers in digits and in words" {
  expect number(each("14", "014", "Fourteen")) == 14
  expect number(each("forty-five", "forty five")) == 45
  expect number(each("one hundred eighty", "one hundred and eighty")) == 180
  expect number("nine hundred ninety-nine") == 999
  expect number("two hundred") == 200
}

test "each word has its value" {
  ones = "zero,one,two,three,four,five,six,seven,eight,nine,ten,eleven,twelve,thirteen,fourteen"
  for value, word in "{ones},fifteen,sixteen,seventeen,eighteen,nineteen".split(',').list() {
    expect number(word) == value
  }

  for at, word in "twenty,thirty,forty,fifty,sixty,seventy,eighty,ninety".split(',').list() {
    expect number(word) == 20 + 10 * at
  }
}

test "what isn't a number" {
  expect number(each("", "-3", "+3", "1.5", "1,000", "99999999999999999999", "fourty")) is none
  expect number(each("twenty-", "twenty-ten", "twenty zero", "one hundred and", "hundred")) is none
}

test quoted_list {
  ["a"], "or"            => `"a"`
  ["a", "b"], "or"       => `"a" or "b"`
  ["a", "b", "c"], "and" => `"a", "b" and "c"`
}
