// Moves callers from desk to desk.
import ./lines { LineId }
import ./routes
import ./state { State }

// Works out a waiting caller's next step. Call it whenever their story or a declaration changes.
pub fn route(edit state: State, line: LineId) {
  story = state.story(state.caller(line).reference)
  next = routes.plan(story, state.roster(), state.directory())
  state.edit_caller(line, caller => caller.wait(next))
}

pub fn route_everyone(edit state: State) {
  for line in state.waiting_callers() { route(edit state, line) }
}
