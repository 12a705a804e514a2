// Handles one connection. A report gets its reply only once it's safely on disk.
import error
import net
import server/listener
import server/rules
import server/saved_state
import ./access
import ./commands
import ./history
import ./protocol
import ./queries
import ./rejection { Rejection }
import ./state { database, State }
import ./watch { Policy }
import ./wording { Listing }

const max_line_size = 4_096
const max_batch_size = 1_000

pub const options: listener.Options = listener.Options {
  idle_timeout: 10m,
  request_read_timeout: 30s,
  shutdown_timeout: 4s,
  files_per_connection: 0,
  memory_per_connection: 256 << 10,
}

type Reply = done | listing(Listing) | rejected(Rejection)

pub fn handle_connection(
  edit connection: listener.Connection,
  tokens: access.Tokens,
  policy: Policy,
) {
  // Every path to the stored data goes through a sign-in with the right role.
  claim before queries.answer(_, _, _) { access.sign_in returned some(:office) }
  claim before commands.run(_, _, _) { access.sign_in returned some(:office) }
  claim before State.record(_, _) { access.sign_in returned some(:reporter) }
  claim before serve_office(_, _) { access.sign_in returned some(:office) }
  claim before State.waive(_, _) { access.sign_in returned some(:office) }
  claim before State.declare_waits(_, _, _, _) { access.sign_in returned some(:office) }
  claim never uses saved_state.Store except [serve_office, save_reports]

  connection.mark_idle()  // A shutdown doesn't wait for a connection that is between requests.
  role = access.sign_in(edit connection, tokens) else return
  loop {
    connection.mark_idle()
    replies = read_and_respond(edit connection, role, policy) catch error.Error(failure) {
      Log.line("can't use the store: {failure}")
      return connection.send("ERR down\n")
    }

    for reply in replies {
      match reply {
        :done => connection.send("OK\n")
        :listing(listing) => connection.send("{listing.text()}\n")
        // The client may be speaking another protocol, so its later lines mustn't run as commands.
        :rejected(:unknown) => return connection.send("ERR unknown\n")
        :rejected(reason) => connection.send("ERR {reason.name}\n")
      }
    }
  }
}

fn read_and_respond(
  edit connection: listener.Connection,
  role: access.Role,
  policy: Policy,
) -> List<Reply> {
  match role {
    :reporter => save_reports(read_batch(edit connection))
    :office => [serve_office(connection.read_line(max_line_size), policy)]
  }
}

// ## Reporters

// Waits for a line, and returns it with any that have already arrived after it.
fn read_batch(edit connection: listener.Connection) -> List<List<u8>> {
  var lines: List<List<u8>> = [connection.read_line(max_line_size)]
  while lines.size < max_batch_size and connection.buffered().first_items(max_line_size).has('\n') {
    lines.push(connection.read_line(max_line_size))
  }

  lines
}

// The lines share one change, and so one wait for the disk. Each is accepted or rejected by itself.
fn save_reports(lines: [List<u8>]) -> List<Reply> {
  database.change(rules.no_caller(), (state, tx) => save_each(edit state, lines, tx.now))
}

fn save_each(edit state: State, lines: [List<u8>], now: Moment) -> List<Reply> {
  // A line only gets OK if its report is in the State that the change saves.
  claim result.size <= lines.size
  claim every i in 0..result.size {
    if result[i] is :done { is_saved(state, lines[i], now) }
  }

  // A reporter is told nothing but OK or why not, and can't change what's final or any list.
  claim every reply in result { reply is :done | :rejected(_) }
  claim identical(state.finals, old state.finals)
  claim identical(state.wait_lists, old state.wait_lists)

  claim state.keeps_reports_of(old state)
  claim if (old state).is_valid() { state.is_valid() }

  var replies = List<Reply>()
  for line in lines {
    reply = save_report(edit state, line, now) catch reason { Reply.rejected(reason) }
    replies.push(reply)
    if reply is :rejected(:unknown) { break }
  }

  replies
}

spec fn is_saved(state: State, line: [u8], now: Moment) -> Bool {
  protocol.parse(line, now) returns :report(report) and state.has_report(report)
}

fn save_report(edit state: State, line: [u8], now: Moment) -> Reply {
  // A well-formed report is accepted unless it contradicts a saved one. Nothing else that's saved
  // has any effect on the reply, so that can't give away a finding or a final output.
  claim if protocol.parse(line, now) returns :report(report) {
    if old state.events.row((report.run, report.step)) is not none
        and not (old state).has_report(report) {
      fails :conflict
    } else {
      succeeds and result is :done
    }
  }

  claim if protocol.parse(line, now) returns :query(_) | :command(_) { fails :forbidden }
  claim if protocol.parse(line, now) fails reason { fails reason }

  :report(report) = protocol.parse(line, now) else fail Rejection.forbidden
  state.record(report)
  :done
}

// ## The office

fn serve_office(line: [u8], policy: Policy) -> Reply {
  carry_out(line, policy) catch Rejection(reason) { :rejected(reason) }
}

fn carry_out(line: [u8], policy: Policy) -> Reply {
  match protocol.parse(line, Clock.now()) {
    :query(query) => :listing(queries.answer(history.Saved {}, policy, query))
    :command(command) => {
      database.change(rules.no_caller(), (state, tx) => commands.run(edit state, command, tx.now))
      :done
    }
    :report(_) => fail Rejection.forbidden
  }
}

// ## Ending

pub fn send_goodbye(socket: net.Conn, reason: listener.EndReason) {
  match reason {
    :full => _ = Net.write(socket, "ERR busy\n")
    :too_long => _ = Net.write(socket, "ERR long\n")
    :draining | :idle | :stopped(_) | :closed | :aborted => {}
  }
}
