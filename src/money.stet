// Amounts of money, in one unnamed currency with two decimal places.

pub type Money = Decimal(2)
pub type Amount = Money where it > 0

// A number of pledges and their sum, which is wider than one amount, so no pledge is ever refused
// for lack of room.
pub data Total { count: Size = 0, cents: i128 = 0 }

pub fn Total.add(edit self, amount: Amount) { @add_total(Total { count: 1, cents: amount.units }) }

pub fn Total.add_total(edit self, other: Total) {
  @count += other.count
  @cents += other.cents
}

pub Total is Shown {
  fn text(self) -> Text {
    sum = "{@cents / 100}.{Int(@cents % 100).zero_pad(2)}"
    "{sum.with_commas()} in {@count.with_noun("pledge", "pledges")}"
  }
}

// Reads an amount such as 25 or 12.50.
pub fn parse_amount(text: Str) -> Amount? {
  // `read` alone would take a slip such as 1e3 for a thousand, and a thousand as 1.000 for one.
  if not text.bytes.all(byte => byte.is_digit() or byte == '.') { return none }
  if text.cut('.') is (_, some(places)) and places.size > 2 { return none }
  Amount.of(try Money.read(text))
}

expect parse_amount("25") == 25.00 and parse_amount("0.01") == 0.01
expect parse_amount(each("", "0", "-5", "1.005", "1,000", "1e3", "92233720368547758.08")) is none
expect parse_amount(each("1.000", "2.500")) is none

test "an amount is what was written, and has at most two decimal places" (whole: u16) {
  fraction = each("", "0", "5", "05", "50") + "0".repeat(each(0..4))
  cents = Int(whole) * 100 + ((fraction + "00")[..2].to_int() else panic("they're digits"))
  expected: Int? = if fraction.size <= 2 and cents > 0 { cents } else { none }
  expect parse_amount("{whole}.{fraction}")?.units == expected
}

test "a total can be larger than any amount" {
  var total = Total {}
  for _ in 0..3 { total.add(92233720368547758.07) }
  expect "{total}" == "276,701,161,105,643,274.21 in 3 pledges"
}

test "a total's text reads back as its sum and its count" (amount: Amount, count: Size) {
  text = "{Total { count, cents: amount.units }}".replace(",", "")
  [sum, "in", number, _] = text.words().list() else panic("a total is four words")
  expect parse_amount(sum) == amount and number.to_int() == count
}
