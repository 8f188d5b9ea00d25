// Numbers the connections, limits how many are callers', and remembers those that have ended until
// the State has let them go.
//
// Letting one go is a change to the store, which can fail. If a connection's own task made it, a
// failure would leave a clerk who seems free and never answers. So one task retries for them all.
import tasks

// Later connections have higher numbers.
pub type LineId = Int where it >= 0

pub shared port Lines = Register { next_id, admit_caller, end, ended, forget }

pub type Register {
  max_callers: Int,
  opened: LineId = 0,
  callers: Set<LineId> = Set(),
  ended_lines: List<LineId> = [],
}

const line_ended = tasks.Notify.new()
const retry_delay = 1s

// Callers may hold for ever, and only a clerk can move them on. So a quarter of the connections is
// kept for clerks, or a long queue would lock them out.
pub fn Register.new(max_connections: Int) -> Register {
  Register { max_callers: max_connections - max_connections / 4 }
}

fn Register.next_id(edit self) -> LineId {
  @opened += 1
  @opened
}

// Returns false if callers already have all of their share.
fn Register.admit_caller(edit self, id: LineId) -> Bool {
  if @callers.size >= @max_callers { return false }
  @callers.add(id)
  true
}

fn Register.end(edit self, id: LineId) {
  @callers.swap_remove(id)
  @ended_lines.push(id)
  line_ended.wake_all()
}

fn Register.ended(self) -> List<LineId> { @ended_lines }

fn Register.forget(edit self, count: Size) { @ended_lines.remove_range(0, count) }

// However a connection ends, even in a panic, its Line is dropped, and that runs the cleanup.
pub unique type Line { pub readonly id: LineId } cleanup Lines.end(id)

pub fn open() -> Line { Line { id: Lines.next_id() } }

// Runs until it's canceled. If `release` returns false, it gets the same lines again later.
pub fn release_ended(release: fn([LineId]) -> Bool) {
  while not tasks.is_canceled()
      and line_ended.wait_until(test: () => not Lines.ended().is_empty()) {
    ended = Lines.ended()
    if release(ended) { Lines.forget(ended.size) } else { _ = tasks.sleep(retry_delay) }
  }
}
