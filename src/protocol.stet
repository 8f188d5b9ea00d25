// Reads the lines that clients send. README.md describes each request.
import ./desks { Declaration }
import ./facts { Name, Speech, Value }
import ./refusal { Refusal }
import ./story { Findings }
import ./tickets { Reference }

pub const max_line_size = 8_192

// The first line of a connection, which says who is on it.
pub type Greeting = call | resume(ticket: Text) | desk(token: Text, declaration: Declaration)

pub type CallerRequest =
  | answer(Name, Value)
  | yes(number: Size)
  | no(number: Size)
  | story
  | say(desk: Name, speech: Speech)

pub type ClerkRequest =
  | next
  | decide(briefing: Size, findings: Findings)
  | look_up(Reference)
  | say(Speech)
  | propose(Name, Value)
  | drop

pub fn parse_greeting(line: [u8]) -> Greeting {
  (command, rest) = first_word(line.utf8() else fail Refusal.unknown)
  greeting: Greeting? = match command {
    "CALL" => if rest.is_empty() { :call } else { none }
    "RESUME" => if rest.is_empty() { none } else { :resume(rest) }
    "DESK" => parse_desk(rest)
    else => fail Refusal.unknown
  }

  greeting else fail Refusal.malformed
}

pub fn parse_caller_request(line: [u8]) -> CallerRequest {
  (command, rest) = first_word(line.utf8() else fail Refusal.malformed)
  request: CallerRequest? = match command {
    "ANSWER" => parse_named_value(rest).map(((name, value)) => CallerRequest.answer(name, value))
    "YES" => parse_number(rest).map(number => CallerRequest.yes(number))
    "NO" => parse_number(rest).map(number => CallerRequest.no(number))
    "SAY" => parse_speech_to_desk(rest)
    "STORY" => if rest.is_empty() { :story } else { none }
    else => fail Refusal.unknown
  }

  request else fail Refusal.malformed
}

pub fn parse_clerk_request(line: [u8]) -> ClerkRequest {
  (command, rest) = first_word(line.utf8() else fail Refusal.malformed)
  request: ClerkRequest? = match command {
    "NEXT" => if rest.is_empty() { :next } else { none }
    "DECIDE" => parse_decision(rest)
    "SAY" => Speech.of(rest).map(speech => ClerkRequest.say(speech))
    "PROPOSE" => parse_named_value(rest).map(((name, value)) => ClerkRequest.propose(name, value))
    "DROP" => if rest.is_empty() { :drop } else { none }
    "LOOKUP" => tickets.parse_reference(rest).map(reference => ClerkRequest.look_up(reference))
    else => fail Refusal.unknown
  }

  request else fail Refusal.malformed
}

// Reads `number name value; name value…`.
fn parse_decision(text: Str) -> ClerkRequest? {
  (number, list) = first_word(text)
  var findings = Findings()
  for part in list.split(';') {
    (name, value) = try parse_named_value(part)
    if findings.put(name, value) is not none { return none }
  }

  :decide(try parse_number(number), findings)
}

fn parse_named_value(text: Str) -> (Name, Value)? {
  (name, value) = first_word(text)
  (try Name.of(name), try Value.of(value))
}

fn parse_speech_to_desk(text: Str) -> CallerRequest? {
  (desk, speech) = first_word(text)
  :say(try Name.of(desk), try Speech.of(speech))
}

fn parse_number(text: Str) -> Size? { Size.of(try text.parse_digits(10)) }

// Reads `token NEEDS fact… FINDS name…`.
fn parse_desk(text: Str) -> Greeting? {
  words = text.words().list()
  [token, "NEEDS", ..] = words else return none
  lists = words[2..]
  finds_at = try lists.find("FINDS")

  var needs = Set<facts.Fact>(), finds = Set<Name>()
  for word in lists[..finds_at] { needs.add(try facts.parse_fact(word)) }
  for word in lists[finds_at + 1..] { finds.add(try Name.of(word)) }
  if needs.size > desks.max_needs or not (1 <= finds.size <= desks.max_findings) { return none }
  :desk(token, Declaration { needs, finds })
}

fn first_word(text: Str) -> (Str, Str) {
  (word, rest) = text.trim().cut(' ')
  (word, (rest else "").trim())
}
