// The names of cases, activities, offices and topics.
import unicode

const max_name_size = 100

// A name can't hold a space, `=`, `+` or `>`. So a reply can use those to separate its fields, a
// key from its value, the steps of a tie, and the stages of a route. Nor can it hold `*`, which
// REQUESTS uses for requests that have no topic.
pub type Name = Text where is_name(it)

fn is_name(text: Str) -> Bool {
  1 <= text.size <= max_name_size and text.char_list().all(is_name_char)
}

fn is_name_char(c: Char) -> Bool {
  unicode.is_letter(c) or c is '0'..='9' | '_' | '-' | '.' | '/' | ':'
}

// Some systems write å as one character, and some as an a and a ring. Both give the same name.
pub fn parse(word: Str) -> Name? { Name.of(unicode.nfc(word)) }

expect parse("søknad_mottatt") == "søknad_mottatt"
expect parse("a\u{30a}pnet") == "åpnet"
expect parse(each("", "a b", "a+b", "a=b", "a>b", "*", "a\u{1b}")) is none
expect parse("x".repeat(100)) is not none and parse("x".repeat(101)) is none
