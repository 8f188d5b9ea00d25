// Reads the lines that clients send. README.md describes each request.
import ./desks { Declaration }
import ./facts { Name }
import ./refusal { Refusal }

pub const max_line_size = 8_192

// The first line of a connection, which says who is on it.
pub type Greeting = desk(token: Text, declaration: Declaration)

pub fn parse_greeting(line: [u8]) -> Greeting {
  (command, rest) = first_word(line.utf8() else fail Refusal.unknown)
  greeting: Greeting? = match command {
    "DESK" => parse_desk(rest)
    else => fail Refusal.unknown
  }

  greeting else fail Refusal.malformed
}

// Reads `token NEEDS fact… FINDS name…`.
fn parse_desk(text: Str) -> Greeting? {
  words = text.words().list()
  [token, "NEEDS", ..] = words else return none
  lists = words[2..]
  finds_at = try lists.find("FINDS")

  var needs = Set<facts.Fact>(), finds = Set<Name>()
  for word in lists[..finds_at] { needs.add(try facts.parse_fact(word)) }
  for word in lists[finds_at + 1..] { finds.add(try Name.of(word)) }
  if needs.size > desks.max_needs or not (1 <= finds.size <= desks.max_findings) { return none }
  :desk(token, Declaration { needs, finds })
}

fn first_word(text: Str) -> (Str, Str) {
  (word, rest) = text.trim().cut(' ')
  (word, (rest else "").trim())
}
