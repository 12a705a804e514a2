// Who is on a connection. A job's token sits on the mainframe where many can see it, so it's only
// good for sending reports.
import server/auth_throttle
import server/config
import server/listener

pub type Role = reporter | office

pub type Tokens { reporters: config.Tokens, office: config.Tokens }

pub fn tokens_from_env() -> Tokens {
  tokens = Tokens {
    reporters: config.tokens_from_env("REPORTER_TOKENS"),
    office: config.tokens_from_env("OFFICE_TOKENS"),
  }

  if tokens.reporters.overlaps(tokens.office) {
    fail config.exit_error(2, "REPORTER_TOKENS and OFFICE_TOKENS have a token in common")
  }

  tokens
}

// Reads a connection's first line and answers it. Returns none unless it was a valid sign-in.
pub fn sign_in(edit connection: listener.Connection, tokens: Tokens) -> Role? {
  // A role is only given for a token that was accepted from that role's own list.
  claim if succeeds and result is some(role) {
    any auth_throttle.verify_token_text(_, _, list) returned :valid(_) {
      identical(list, if role is :office { tokens.office } else { tokens.reporters })
    }
  }

  line = connection.read_line(512).utf8_lossy()
  if line.words().list()[..] is ["AUTH", role_name, token]
      and Role.from_name(role_name) is some(role) {
    valid_tokens = match role {
      :reporter => tokens.reporters
      :office => tokens.office
    }

    match auth_throttle.verify_token_text(connection.socket, token, valid_tokens) {
      :valid(_) => {
        connection.send("OK\n")
        return role
      }
      :try_later => {
        connection.send("ERR busy\n")
        return none
      }
      :invalid => {}
    }
  }

  connection.send("ERR denied\n")
  none
}
