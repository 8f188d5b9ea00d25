// relay --listen HOST:PORT
//
// Carries a caller's confirmed answers from desk to desk. DESKS lists each desk as `name:token`,
// and DATA names the folder for what's saved. README.md describes the protocol.
import cli
import net
import system
import tasks
import server/config
import server/listener
import server/rules
import server/saved_state
import ./calls
import ./clerk
import ./expiry
import ./facts { Name }
import ./lines { Lines }
import ./notices { ToCaller }
import ./privacy
import ./protocol
import ./shifts
import ./state { database }
import ./story
import ./talk

// These two functions prove that they only record an answer for a YES, a decision for a DECIDE, and
// an amendment for an AMEND.
claim never uses story.Story.confirm except [calls.run]
claim never uses story.Story.decide except [shifts.run]
claim never uses story.Story.amend except [shifts.run]

// `shifts.run` is also proved to send a STANDING only for a LOOKUP, and just the right one.
claim never uses clerk.Clerk.answer_lookup except [shifts.run]

// A changed WHEN may rewrite the story of everyone who is on the line, all in one change.
const store_options: saved_state.Options = saved_state.Options { max_change_bytes: system.no_limit }

data Options is cli.Cli {
  listen: net.Address,  // where callers and desks connect
}

fn desk_names(tokens: config.Tokens) -> List<Name> {
  tokens.names().map(
    name => Name.of(name)
      else fail config.exit_error(2, "DESKS: {name} isn't 1 to 32 of a-z, 0-9, - and _")
  )
}

fn serve(address: net.Address, tokens: config.Tokens) {
  has_listened = listener.serve(
    address.host,
    address.port,
    talk.options,
    port => Console.line("listening on {address.line_with_port(port)}"),
    connection => talk.handle_connection(edit connection, tokens),
    talk.send_goodbye,
    background: () => _ =
      tasks.all(() => talk.release_ended_lines(), () => expiry.sweep_regularly()),
  )
  if not has_listened { tasks.quit(1) }
}

// The exit code is 2 for a bad setting, 3 if the data is in use, 4 if it's damaged, and 1 for any
// other failure.
fn main() {
  system.private_file_modes()  // so that this machine's other users can't read what it saves
  options = cli.read<Options>("relay")
  tokens = config.tokens_from_env("DESKS")
  roster = desk_names(tokens)
  if roster.is_empty() { fail config.exit_error(2, "DESKS has no desks") }
  if ToCaller.stalled(roster).line().size > protocol.max_line_size {
    fail config.exit_error(2, "DESKS has more desks than one line can name")
  }

  max_connections = talk.options.effective_max_connections()
  with saved_state.Store = database.open(store_options),
      Lines = lines.Register.new(max_connections) {
    database.change(rules.no_caller(), (state, _) => state.set_roster(roster))
    database.upkeep().run(() => serve(options.listen, tokens))
  }
}
