// Handles one connection. A request gets its reply only once its change is on disk.
import error
import net
import server/auth_throttle
import server/config
import server/listener
import server/rules
import ./facts { Name }
import ./protocol
import ./refusal { Refusal }
import ./state { database }

pub const options: listener.Options = listener.Options {
  read_timeout: 60s,
  request_read_timeout: 60s,
  shutdown_timeout: 4s,
}

pub fn handle_connection(edit connection: listener.Connection, tokens: config.Tokens) {
  connection.mark_idle()
  first_line = connection.read_line(protocol.max_line_size)
  greet(connection.socket, first_line, tokens) catch e {
    match e {
      Refusal(reason) => return connection.send("ERR {reason.name}\n")
      error.Error(failure) => {
        Log.line("can't save a change: {failure}")
        return connection.send("BYE down\n")
      }
    }
  }

  connection.send("OK\n")
}

fn greet(socket: net.Conn, line: [u8], tokens: config.Tokens) {
  :desk(token, declaration) = protocol.parse_greeting(line)
  desk = desk_with_token(socket, token, tokens)
  database.change(rules.no_caller(), (state, _) => state.declare(desk, declaration))
}

fn desk_with_token(socket: net.Conn, token: Str, tokens: config.Tokens) -> Name {
  match auth_throttle.verify_token_text(socket, token, tokens) {
    :valid(name) => Name.of(name) else panic("main checked the desks' names")
    :invalid => fail Refusal.token
    :try_later => fail Refusal.try_later
  }
}

pub fn send_goodbye(socket: net.Conn, reason: listener.EndReason) {
  word = match reason {
    :full => "full"
    :idle => "idle"
    :too_long => "too_long"
    :draining => "shutdown"
    :stopped(_) | :closed | :aborted => return
  }

  _ = Net.write(socket, "BYE {word}\n")
}
