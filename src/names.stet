// The names of items, recipes and people. In a request, "Olive  Oil" and "olive oil" are the same.
import unicode
import ./rejection { Rejection }

const max_name_size = 64

pub type Name = Text where 1 <= it.size <= max_name_size and it.chars.all(c => fits_in_name(c))

// Commas and colons separate the fields of a line, and a control character could forge a line.
fn fits_in_name(c: Char) -> Bool { c is not ',' | ':' and not c.is_unsafe_to_print() }

// A phone makes up an id for each request that has to count just once. Ids are compared exactly.
pub type RequestId = Text where 1 <= it.size <= max_name_size and it.bytes.all(c => c is '!'..='~')

pub fn parse(text: Str) -> Name {
  words = unicode.split_where(text, c => c.is_space()).filter(word => not word.is_empty())
  Name.of(unicode.name_key(words.join(" "))) else fail Rejection.bad_name
}

expect parse(" Olive \u{a0}Oil ") == "olive oil"
expect parse("JALAPEN\u{303}O") == "jalapeño"
expect parse("x".repeat(64)).size == 64
expect parse(each("", " ", "a,b", "a:b", "a\u{1b}b", "x".repeat(65))) fails :bad_name

// A phone checks an item off by the name that the list showed.
test "a name reads back as itself" (text: Text) {
  name = parse(text) catch _ { return }
  expect parse(name) == name
}
