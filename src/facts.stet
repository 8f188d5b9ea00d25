// The facts that the relay carries. Their limits are part of their types, so they're checked once,
// where a request or a saved row is read.

pub const max_name_size = 32
pub const max_value_size = 400
pub const max_speech_size = 8_150  // This leaves room in a line for SAID and a desk's name.

// The name of a desk, an answer or a finding.
pub type Name = Text where is_name(it)

// A semicolon separates the findings in a decision, so a value can't contain one.
pub type Value = Text
  where 1 <= it.size <= max_value_size and is_printable(it) and not it.contains(";")

// What a clerk is shown for a fact. A skipped desk's findings are all `:absent`, which is NONE.
pub type FactValue = given(Value) | absent

// Something that a caller or a clerk says to the other.
pub type Speech = Text where 1 <= it.size <= max_speech_size and is_printable(it)

// An answer comes from the caller, and a finding from a desk. A finding's name includes its desk's,
// so neither a caller nor another desk can supply it.
pub type Fact = answer(Name) | finding(desk: Name, name: Name)

pub fn Fact.word(self) -> Text {
  match self {
    :answer(name) => name
    :finding(desk, name) => "{desk}.{name}"
  }
}

fn is_name(text: Str) -> Bool {
  1 <= text.size <= max_name_size and text.bytes.all(c => c is 'a'..='z' | '0'..='9' | '-' | '_')
}

// Refuses control characters, line and paragraph separators, and marks that set the direction of
// text, such as U+200F. With those, one person's words could pass for a line from the relay, or
// look like other words.
fn is_printable(text: Str) -> Bool { not text.chars.any(c => c.is_unsafe_to_print()) }

// Reads `income` as an answer, and `intake.band` as a finding.
pub fn parse_fact(word: Str) -> Fact? {
  (first, rest) = word.cut('.')
  name = rest else return :answer(try Name.of(first))
  :finding(try Name.of(first), try Name.of(name))
}

expect parse_fact("income") == :answer("income")
expect parse_fact("intake.band") == :finding("intake", "band")
expect parse_fact(each("", ".", "a.", ".b", "a.b.c", "Income", "a".repeat(33))) is none
