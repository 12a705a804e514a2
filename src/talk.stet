// Handles one connection. A report gets its reply only once it's safely on disk.
import error
import net
import server/listener
import server/rules
import server/store
import ./access
import ./protocol
import ./queries
import ./rejection { Rejection }
import ./state { database }

const max_line_size = 4_096

pub const options: listener.Options = listener.Options {
  idle_timeout: 10m,
  request_read_timeout: 30s,
  shutdown_timeout: 4s,
  files_per_connection: 0,
}

pub fn handle_connection(edit connection: listener.Connection, tokens: access.Tokens) {
  connection.mark_idle()  // A shutdown doesn't wait for a connection that is between requests.
  role = access.sign_in(edit connection, tokens) else return
  loop {
    connection.mark_idle()
    line = connection.read_line(max_line_size)
    reply = respond(role, line) catch e {
      match e {
        // The client may be speaking another protocol, so its later lines mustn't run as commands.
        Rejection(:unknown) => return connection.send("ERR unknown\n")
        Rejection(reason) => "ERR {reason.name}"
        error.Error(failure) => {
          Log.line("can't use the store: {failure}")
          return connection.send("ERR down\n")
        }
      }
    }

    connection.send("{reply}\n")
  }
}

fn respond(role: access.Role, line: [u8]) -> Text {
  match protocol.parse(line, Clock.now()) {
    :report(report) if role is :reporter => {
      database.change(rules.no_caller(), (state, _) => state.record(report))
      "OK"
    }
    :query(query) if role is :office =>
      store.read_state(database.state(), state => queries.answer(state, query).text())
    else => fail Rejection.forbidden
  }
}

pub fn send_goodbye(socket: net.Conn, reason: listener.EndReason) {
  match reason {
    :full => _ = Net.write(socket, "ERR busy\n")
    :too_long => _ = Net.write(socket, "ERR long\n")
    :draining | :idle | :stopped(_) | :closed | :aborted => {}
  }
}
