// Reads the lines that clients send. README.md describes each request.
import ./desks { Conditions, Declaration }
import ./facts { Fact, Name, Speech, Value }
import ./refusal { Refusal }
import ./story { Findings }
import ./tickets { Reference }

pub const max_line_size = 8_192

// The first line of a connection, which says who is on it.
pub type Greeting = call | resume(ticket: Text) | desk(token: Text, declaration: Declaration)

pub type CallerRequest =
  | answer(Name, Value)
  | yes(number: Size)
  | no(number: Size)
  | story
  | say(desk: Name, speech: Speech)

pub type ClerkRequest =
  | next
  | decide(briefing: Size, findings: Findings)
  | amend(reference: Reference, number: Size, findings: Findings)
  | look_up(Reference)
  | say(Speech)
  | propose(Name, Value)
  | drop

pub fn parse_greeting(line: [u8]) -> Greeting {
  (command, rest) = first_word(line.utf8() else fail Refusal.unknown)
  greeting: Greeting? = match command {
    "CALL" => if rest.is_empty() { :call } else { none }
    "RESUME" => if rest.is_empty() { none } else { :resume(rest) }
    "DESK" => parse_desk(rest)
    else => fail Refusal.unknown
  }

  greeting else fail Refusal.malformed
}

pub fn parse_caller_request(line: [u8]) -> CallerRequest {
  (command, rest) = first_word(line.utf8() else fail Refusal.malformed)
  request: CallerRequest? = match command {
    "ANSWER" => parse_named_value(rest).map(((name, value)) => CallerRequest.answer(name, value))
    "YES" => parse_number(rest).map(number => CallerRequest.yes(number))
    "NO" => parse_number(rest).map(number => CallerRequest.no(number))
    "SAY" => parse_speech_to_desk(rest)
    "STORY" => if rest.is_empty() { :story } else { none }
    else => fail Refusal.unknown
  }

  request else fail Refusal.malformed
}

pub fn parse_clerk_request(line: [u8]) -> ClerkRequest {
  (command, rest) = first_word(line.utf8() else fail Refusal.malformed)
  request: ClerkRequest? = match command {
    "NEXT" => if rest.is_empty() { :next } else { none }
    "DECIDE" => parse_decision(rest)
    "AMEND" => parse_amendment(rest)
    "SAY" => Speech.of(rest).map(speech => ClerkRequest.say(speech))
    "PROPOSE" => parse_named_value(rest).map(((name, value)) => ClerkRequest.propose(name, value))
    "DROP" => if rest.is_empty() { :drop } else { none }
    "LOOKUP" => tickets.parse_reference(rest).map(reference => ClerkRequest.look_up(reference))
    else => fail Refusal.unknown
  }

  request else fail Refusal.malformed
}

// Reads `number name value; name value…`.
fn parse_decision(text: Str) -> ClerkRequest? {
  (number, list) = first_word(text)
  :decide(try parse_number(number), try parse_findings(list))
}

// Reads `reference number name value; name value…`.
fn parse_amendment(text: Str) -> ClerkRequest? {
  (reference, rest) = first_word(text)
  (number, list) = first_word(rest)
  :amend(try tickets.parse_reference(reference), try parse_number(number), try parse_findings(list))
}

fn parse_findings(list: Str) -> Findings? {
  var findings = Findings()
  for part in list.split(';') {
    (name, value) = try parse_named_value(part)
    if findings.put(name, value) is not none { return none }
  }

  findings
}

fn parse_named_value(text: Str) -> (Name, Value)? {
  (name, value) = first_word(text)
  (try Name.of(name), try Value.of(value))
}

fn parse_speech_to_desk(text: Str) -> CallerRequest? {
  (desk, speech) = first_word(text)
  :say(try Name.of(desk), try Speech.of(speech))
}

fn parse_number(text: Str) -> Size? { Size.of(try text.parse_digits(10)) }

// Reads `token NEEDS fact… FINDS name…`, and any WHEN after that.
fn parse_desk(text: Str) -> Greeting? {
  words = text.words().list()
  [token, "NEEDS", ..] = words else return none
  when_at = words[2..].find("WHEN")
  lists = words[2..][..when_at else words.size - 2]
  finds_at = try lists.find("FINDS")

  var needs = Set<Fact>(), optional = Set<Fact>(), finds = Set<Name>()
  for word in lists[..finds_at] {
    is_optional = word.ends_with("?")
    fact = try facts.parse_fact(word.trim_suffix("?"))
    if is_optional and fact is :answer(_) { return none }
    if not needs.add(fact) and optional.has(fact) != is_optional { return none }
    if is_optional { optional.add(fact) }
  }

  for word in lists[finds_at + 1..] { finds.add(try Name.of(word)) }
  if needs.size > desks.max_needs or not (1 <= finds.size <= desks.max_findings) { return none }

  // A value keeps its inner spaces, so these are read from the text. No name has capitals.
  conditions = if when_at is none {
    Conditions()
  } else {
    try parse_conditions(try text.trim_prefix(token).cut_text("WHEN").1)
  }

  :desk(token, Declaration { needs, finds, optional, conditions })
}

// Reads `fact value; fact value…`.
fn parse_conditions(text: Str) -> Conditions? {
  pairs = text.split(';').list()
  if pairs.size > desks.max_conditions { return none }

  var conditions = Conditions()
  for pair in pairs {
    (word, value) = first_word(pair)
    conditions.get_or_insert(try facts.parse_fact(word), Set()).add(try Value.of(value))
  }

  conditions
}

fn first_word(text: Str) -> (Str, Str) {
  (word, rest) = text.trim().cut(' ')
  (word, (rest else "").trim())
}
