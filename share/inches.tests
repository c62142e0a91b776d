test "a length is read in each way that people write one" {
  typed = each("23 1/4", "23-1/4", "23.25", "23.250", " 23  2/8 ", `23 1/4"`)
  expect Inches.read(typed) == Inches(744)
  expect Inches.read(each(".5", "0.5", "1/2")) == Inches(16)
  expect Inches.read("96") == inch * 96
}

test "a length is refused if it would have to be rounded or guessed at" {
  expect Inches.read(each("23.3", "1/64", "1/3", "1/0", "", ".", "2 3", "1 2 1/2")) is none
  expect Inches.read(each("231/4", "11/2", "2 4/4")) is none
  expect Inches.read(each("1/2/3", "1.5/2", "600mm", "--1", "-", "9999999999999999999")) is none
}

test "a dash that might be a minus is refused, and one that joins a fraction isn't" {
  expect Inches.read(each("24 - 1/2", "24 -1/2", "24- 1/2", "24--1/2", "24 1/2-", "1/2-")) is none
  expect Inches.read("{each("24-1/2", "24 1/2", "24.5")}{each("", `"`)}") == inch * 24 + inch / 2
}

// Every way to string up to `count` of these pieces together.
fn spellings(count: Int) -> List<Text> {
  if count == 0 { return [""] }
  pieces: List<Text> = ["", "0", "24", "1/2", "/", ".", "-", " ", `"`]
  spellings(count - 1).flat_map(start => pieces.map(piece => "{start}{piece}"))
}

fn is_dash_misread(typed: Str) -> Bool {
  (before, some(after)) = typed.cut('-') else return false
  joins = before.trim().parse_digits(10) is not none
    and not before.ends_with(" ")
    and not after.starts_with(" ")
    and after.has('/')
    and not after.has('-')
  Inches.read(typed) != (if joins { Inches.read("{before} {after}") } else { none })
}

test "a dash is read only where it alone joins the whole inches to the fraction" {
  for typed in spellings(6) { expect not is_dash_misread(typed) }
}

// 1/32 is 0.03125, so five places are enough for any length.
test "a decimal or a fraction is read just when it's a whole number of 32nds" {
  for decimals in 0..100_000 {
    expected = if decimals % 3_125 == 0 { some(inch * 23 + Inches(decimals / 3_125)) } else { none }
    expect Inches.read("23.{decimals.zero_pad(5)}") == expected
  }

  for bottom in 1..=128 {
    for top in 0..bottom {
      steps = List.filled_by(32, i => i).first_where(it => it * bottom == top * 32)
      expect Inches.read("23 {top}/{bottom}") == steps.map(it => inch * 23 + Inches(it))
    }
  }
}

test "a length is written with its fraction in lowest terms" {
  expect [0, 1, 16, 23, 32, 744, -8].map(steps => "{Inches(steps)}")
    == ["0", "1/32", "1/2", "23/32", "1", "23 1/4", "-1/4"]
}

test "every length reads back as it was written, and none with a minus" {
  for steps in 0..=Int(longest) {
    expect Inches.read("{Inches(steps)}") == Inches(steps)
    expect Inches.read("-{Inches(steps)}") is none
  }
}

test "no text makes the reader panic" (typed: Text) { _ = Inches.read(typed) }
