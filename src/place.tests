fn from_1000(text: Str) -> Pace { read(text, here: 1000) }

test from_1000 {
  "0"               => 0
  " 42 "            => 42
  "1,000,000"       => 1_000_000
  "10M"             => 10_000_000
  "2.5m"            => 2_500_000
  "1,234.5 k"       => 1_234_500
  "1.000001000m"    => 1_000_001
  "3.0"             => 3
  "1b"              => 1_000_000_000
  "10t"             => last_pace
  "2 ^ 20"          => 1_048_576
  "1^9999999999999" => 1
  "10!"             => 3_628_800
  "0!"              => 1
  "0xCAFE"          => 51_966
  "0x1b"            => 27
  "+500"            => 1500
  "- 1k"            => 0
  "+2^10"           => 2024
}

test "what isn't a place is refused" {
  text = each(
    "",
    "+",
    "pi",
    "k",
    "1,5m",
    ",100",
    "1.",
    ".5m",
    "1.2.3",
    "2^",
    "2^3^4",
    "--1",
    "0x",
    "1 2",
    "1.é",
  )
  expect from_1000(text) fails :unreadable
}

test "a place has to be a whole pace on the trail" {
  expect from_1000(each("3.14", "1.0005k")) fails :between_paces
  expect from_1000("-1001") fails :before_start
}

test "no number is too large to refuse" {
  text = each("10000000000001", "+10t", "9999999999999t", "2^44", "2^64", "16!", "9999999999999!")
  expect from_1000(text) fails :past_end
  expect from_1000("9".repeat(50)) fails :past_end
}

test "a distance west that's longer than the trail ends before the trailhead" {
  expect from_1000(each("-20t", "-16!", "-2^64", "-0xFFFFFFFFFFFF")) fails :before_start
}

test "a place is judged only once all of it has been read" {
  expect from_1000(each("pi.5", "1,5.5", "10!.5", "99999999999999^x")) fails :unreadable
  expect from_1000(each("1^99999999999999", "99999999999999^0")) == 1
}

test "a pace reads back as the game shows it" (pace: Pace, here: Pace) {
  expect read(pace.with_commas(), here) == pace
  expect read("{if pace < here { "-" } else { "+" }}{(pace - here).abs()}", here) == pace
}

table Piece | text: Str {
  zero      | "0"
  nines     | "9999999"
  comma     | ",000"
  point     | "."
  caret     | "^"
  bang      | "!"
  trillion  | "t"
  hex       | "0x"
  minus     | "-"
  accent    | "é"
}

test "any text is read or refused, without a panic" (pieces: List<Piece>, here: Pace) {
  _ = read(pieces.map(piece => piece.text).join(""), here) catch _ { 0 }
}

test "a stray character makes any text unreadable, wherever it is" (pieces: List<Piece>) {
  texts = pieces.map(piece => piece.text)
  for at in 0..=texts.size {
    expect from_1000("{texts[..at].join("")}?{texts[at..].join("")}") fails :unreadable
  }
}

type Zeros = Int where 0 <= it <= 30

test "a power is judged by its value, however long its parts are" (leading: u8, zeros: Zeros) {
  long = "{Int(leading) + 2}{"0".repeat(zeros)}"
  expect from_1000("0^{long}") == 0 and from_1000("1^{long}") == 1 and from_1000("{long}^0") == 1
  expect from_1000("{long}^44") fails :past_end
  expect from_1000("2^{long}00") fails :past_end
}

test "a pace reads back in hexadecimal, and with each suffix" (pace: Pace, here: Pace) {
  expect read("0x{pace.hex(1)}", here) == pace
  for (suffix, zeros) in [("k", 3), ("m", 6), ("b", 9), ("t", 12)] {
    scaled = "{(pace / 10.pow(zeros)).with_commas()}.{(pace % 10.pow(zeros)).zero_pad(zeros)}"
    expect read("{scaled}{suffix}", here) == pace
    expect read("{scaled}1{suffix}", here) fails :between_paces
  }
}

test "a comma that can't mark thousands is refused, whatever else is wrong with the place" {
  text = each("0,500k", "1234,567k", "2^0,010", "0,010!", "1234,567t", "+012,345.5", "-0,500k")
  expect from_1000(text) fails :unreadable
}

test "a comma that can mark thousands does, and a number with none can begin with 0" {
  expect from_1000("1,500k") == 1_500_000 and from_1000("+999,999") == 1_000_999
  expect from_1000("007") == 7 and from_1000(each("0.5k", "00.5k")) == 500
}

// Wherever a place can have a decimal number, which goes at the #.
const forms = ["#", "#k", "#t", "#.5", "#.5m", "#^1", "#^0", "1^#", "2^#", "#!", "+#", "-#", "- #k"]

fn outcome(text: Str) -> Text { "{from_1000(text) catch refusal { return refusal.name }}" }

// A comma is right only where the game itself would print one, and then it changes nothing.
fn expect_only_thousands(grouped: Str) {
  plain = grouped.replace(",", "")
  is_right = grouped == plain or plain.to_int()?.with_commas() == grouped
  for form in forms {
    expected = if is_right { outcome(form.replace("#", plain)) } else { "unreadable" }
    expect outcome(form.replace("#", grouped)) == expected
  }
}

test "every short run of digits and commas is read only if the commas mark thousands" {
  size = each(1..=8)
  for code in 0..3.pow(size) {
    expect_only_thousands(code.to_radix(3, size).replace("2", ","))
  }
}

type Group = Int where 0 <= it <= 999
type Groups = List<Group> where it.size <= 5

test "a long number is read only if its commas mark thousands" (first: Group, rest: Groups) {
  grouped = rest.map(group => ",{group.zero_pad(3)}").join("")
  whole = "{first}{grouped}"
  expect_only_thousands(whole)
  expect_only_thousands("0{whole}")
  for at in 0..whole.size {
    expect_only_thousands("{whole[..at]}{whole[at + 1..]}")
    expect_only_thousands("{whole[..at]},{whole[at..]}")
  }
}
