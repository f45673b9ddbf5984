fn parse(text: Str) -> Parts { parse_start(text.words().list()).0 }

expect parse(each("1.5", "1.500", "3/2", "1 1/2")) == 9_000
expect parse("0.0625") == parse("1/16")
expect parse(each("", " ")) fails :bad_syntax

expect parse(
  each("-1", "+1", "1e3", "1.", ".5", "1.-5", "1/0", "1/", "1/2/3", "1.5 1/2")
) fails :bad_number

expect parse(each("1/7", "0.0001", "0.{"1".repeat(30)}", "9".repeat(30))) fails :bad_number

test "a number is written as a cook would write it" {
  for text in ["0", "10", "0.5", "10.05", "0.125", "1/3", "2 2/3", "1/16"] {
    expect text_of(parse(text)) == text
  }
}

test "every number reads back exactly" {
  for parts in 0..=2 * one { expect parse(text_of(parts)) == parts }
}
