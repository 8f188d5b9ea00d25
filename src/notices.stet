// The lines that the relay sends, apart from OK and ERR. README.md describes each one.
import ./desks
import ./facts { Fact, FactValue, Name, Speech, Value }
import ./protocol
import ./story { Findings, Standing, Story }
import ./tickets { Reference }

// Once this many lines are waiting for someone, the other side can't add to them at will.
pub const max_backlog = 256

// How a visit ended.
pub type Ending =
  | decided
  // After a correction, an amendment or a declaration, the desk can't proceed or no longer has to.
  | withdrawn
  | hung_up  // One side has gone.

pub type ToCaller =
  | ticket(Text)
  | check(number: Size, name: Name, value: Value)
  | answered(Name, Value)
  | ask(Name)
  | wait(desks: List<Name>)
  | stalled(desks: List<Name>)
  | transfer(desk: Name)
  | said(desk: Name, speech: Speech)
  | left(desk: Name, ending: Ending)
  | finding(desk: Name, name: Name, value: Value)
  | suspended(desk: Name, findings: List<Name>)
  | recheck(desk: Name, findings: List<Name>)
  | skipped(desk: Name)
  | pending(desk: Name)
  | finished
  | replaced
  | dropped

// Whether this gives one of the story's answers, decisions or skips as it stands.
pub spec fn ToCaller.describes(self, story: Story) -> Bool {
  match self {
    :answered(name, value) => story.answers.get(name) == value
    :finding(desk, name, value) => story.counted.has(desk)
      and story.decisions.get(desk) is some(decision)
      and decision.findings.get(name) == value
    :suspended(desk, _) | :recheck(desk, _) =>
      story.decisions.has(desk) and not story.is_done_with(desk)
    :skipped(desk) => story.skipped.has(desk)
    :pending(desk) => not story.decisions.has(desk) and not story.skipped.has(desk)
    else => false
  }
}

pub fn ToCaller.line(self) -> Text {
  // Whatever anyone has typed, it fits in the line that passes it on.
  claim self is :ticket(_) | :wait(_) | :stalled(_) | :suspended(_, _) | :recheck(_, _)
    or result.size <= protocol.max_line_size

  match self {
    :ticket(ticket) => "TICKET {ticket}"
    :check(number, name, value) => "CHECK {number} {name} {value}"
    :answered(name, value) => "ANSWERED {name} {value}"
    :ask(name) => "ASK {name}"
    :wait(desks) => "WAIT {desks.join(" ")}"
    :stalled(desks) => "STALLED {desks.join(" ")}"
    :transfer(desk) => "TRANSFER {desk}"
    :said(desk, speech) => "SAID {desk} {speech}"
    :left(desk, ending) => "LEFT {desk} {ending.name}"
    :finding(desk, name, value) => "FINDING {desk}.{name} {value}"
    :suspended(desk, findings) => "SUSPENDED {desk} {findings.join(" ")}"
    :recheck(desk, findings) => "RECHECK {desk} {findings.join(" ")}"
    :skipped(desk) => "SKIPPED {desk}"
    :pending(desk) => "PENDING {desk}"
    :finished => "FINISHED"
    :replaced => "BYE replaced"
    :dropped => "BYE dropped"
  }
}

pub type ToClerk =
  | visit(Reference)
  | earlier(finding: Name, value: Value)
  | was(Fact, FactValue)
  | fact(Fact, FactValue)
  | proceed(briefing: Size)
  | said(Speech)
  | agreed(Name)
  | declined(Name)
  | end(Ending)
  | decision(number: Size, findings: Findings)
  // The line leaves out the reference, which the clerk has just sent.
  | standing(Reference, Standing)

pub fn ToClerk.line(self) -> Text {
  claim self is :visit(_)
    or (self is :decision(_, findings) and findings.size > desks.max_findings)
    or result.size <= protocol.max_line_size

  match self {
    :visit(reference) => "VISIT {Text(reference)}"
    :earlier(finding, value) => "EARLIER {finding} {value}"
    :was(fact, :given(value)) => "WAS {fact.word()} {value}"
    :was(fact, :absent) => "WAS {fact.word()}"
    :fact(fact, :given(value)) => "FACT {fact.word()} {value}"
    :fact(fact, :absent) => "NONE {fact.word()}"
    :proceed(briefing) => "PROCEED {briefing}"
    :said(speech) => "SAID {speech}"
    :agreed(name) => "AGREED {name}"
    :declined(name) => "DECLINED {name}"
    :end(ending) => "END {ending.name}"
    :decision(number, findings) => "DECISION {number} {list_by_name(findings)}"
    :standing(_, standing) => "STANDING {standing.name}"
  }
}

fn list_by_name(findings: Findings) -> Text {
  claim result.size <= findings.size * (facts.max_name_size + facts.max_value_size + 3)

  var list = ""
  for done, name in findings.keys().sorted() {
    invariant list.size <= done * (facts.max_name_size + facts.max_value_size + 3)

    if done > 0 { list.add("; ") }
    list.add("{name} {findings[name]}")
  }

  list
}

// What a connection has yet to send. If `is_last` is set, it closes after that.
pub data Output { lines: List<Text> = [], is_last: Bool = false }
