// Reads a rule that's written in English, a word at a time.
pub module

// Why a rule was rejected, in words for the person who wrote it.
pub data BadRule { reason: Text }

// The words are in lower case, and each comma is a word of its own.
internal type Phrase { words: List<Text>, at: Size = 0 }

internal fn Phrase.new(text: Str) -> Phrase {
  // Text that's pasted from a court's web page often has non-breaking spaces.
  spaced = text.replace("\u{a0}", " ").trim().trim_suffix(".").replace(",", " , ").lower_ascii()
  Phrase { words: spaced.words().map(word => copy word) }
}

// Returns the next word, or the one that's `ahead` words past it. At the end, it's empty.
internal fn Phrase.peek(self, ahead: Size = 0) -> Str {
  if @at + ahead < @words.size { @words[@at + ahead] } else { "" }
}

internal fn Phrase.is_done(self) -> Bool { @at >= @words.size }

internal fn Phrase.skip(edit self) { @at += 1 }

// Moves past the next word if it's this one.
internal fn Phrase.accept(edit self, word: Str) -> Bool {
  if @peek() != word { return false }
  @skip()
  true
}

// Moves past the next word if it's among the choices, and returns its position there.
internal fn Phrase.accept_one_of(edit self, choices: [Str]) -> Int? {
  found = try choices.find_where(choice => choice.equals_no_case_ascii(@peek()))
  @skip()
  found
}

// Moves past these words, which have to come next.
internal fn Phrase.need(edit self, words: Str) {
  for word in words.words() {
    if not @accept(word) { fail @expected("\"{words}\"") }
  }
}

internal fn Phrase.need_days(edit self) {
  if not (@accept("days") or @accept("day")) { fail @expected("\"days\"") }
}

// Words that are left over may change what the rule means, so they're never ignored.
internal fn Phrase.need_end(self) {
  if not @is_done() { fail @expected("the end of the rule") }
}

internal fn Phrase.expected(self, what: Str) -> BadRule {
  found = if @is_done() { "the rule ends" } else { "found \"{@peek()}\"" }
  BadRule { reason: "expected {what}, but {found}" }
}

// Lists words for a message, as in `"from", "until" or "except"`. There has to be at least one.
internal fn quoted_list(words: [Str], conjunction: Str) -> Text {
  quoted = words.map(word => "\"{word}\"")
  last = quoted.size - 1
  if last == 0 { quoted[0] } else { "{quoted[..last].join(", ")} {conjunction} {quoted[last]}" }
}

const below_twenty: [Str] = [
  "zero", "one", "two", "three", "four", "five", "six", "seven", "eight", "nine",
  "ten", "eleven", "twelve", "thirteen", "fourteen",
  "fifteen", "sixteen", "seventeen", "eighteen", "nineteen",
]

const tens: [Str] = ["twenty", "thirty", "forty", "fifty", "sixty", "seventy", "eighty", "ninety"]

// Reads a number in digits, or one below a thousand in words, such as "one hundred twenty-five".
internal fn Phrase.accept_number(edit self) -> Size? {
  if @peek().parse_digits(10) is some(digits) {
    number = try Size.of(digits)
    @skip()
    return number
  }

  first = try @accept_below_hundred()
  if not (1 <= first <= 9 and @accept("hundred")) { return first }
  if @accept("and") { return first * 100 + try @accept_below_hundred() }
  first * 100 + (@accept_below_hundred() else 0)
}

fn Phrase.accept_below_hundred(edit self) -> Int? {
  if @accept_one_of(below_twenty) is some(number) { return number }

  (before_hyphen, after_hyphen) = @peek().cut('-')
  round = 20 + 10 * try tens.find(before_hyphen)
  if after_hyphen is some(word) {
    ones = 1 + try below_twenty[1..10].find(word)
    @skip()
    return round + ones
  }

  @skip()
  if @accept_one_of(below_twenty[1..10]) is some(at) { round + at + 1 } else { round }
}
