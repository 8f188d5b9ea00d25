// The lines that the relay sends, apart from OK and ERR. README.md describes each one.
import ./facts { Name, Value }

pub type ToCaller =
  | ticket(Text)
  | check(number: Size, name: Name, value: Value)
  | answered(Name, Value)
  | ask(Name)
  | wait(desks: List<Name>)
  | stalled(desks: List<Name>)
  | finished
  | replaced

pub fn ToCaller.line(self) -> Text {
  match self {
    :ticket(ticket) => "TICKET {ticket}"
    :check(number, name, value) => "CHECK {number} {name} {value}"
    :answered(name, value) => "ANSWERED {name} {value}"
    :ask(name) => "ASK {name}"
    :wait(desks) => "WAIT {desks.join(" ")}"
    :stalled(desks) => "STALLED {desks.join(" ")}"
    :finished => "FINISHED"
    :replaced => "BYE replaced"
  }
}

// What a connection has yet to send. If `is_last` is set, it closes after that.
pub data Output { lines: List<Text> = [], is_last: Bool = false }
