// Who may connect. Systems only send events, and staff can use every command.
import net
import server/auth_throttle
import server/config
import ./protocol { Request }
import ./rejection { Rejection }

pub type Caller = system | staff

// Returns the request, or a refusal in its place.
pub fn Caller.screen(self, take request: Request) -> Request {
  claim if self is :system { result is :event(_) | :invalid(_) }
  claim if self is :staff or request is :event(_) { result == request }

  match request {
    :event(_) | :invalid(_) => request
    :command(_) | :query(_) => if self is :staff { request } else { :invalid(:forbidden) }
  }
}

pub type Tokens { systems: config.Tokens, staff: config.Tokens }

pub fn Tokens.from_env() -> Tokens {
  systems = config.tokens_from_env("SYSTEM_TOKENS")
  staff = config.tokens_from_env("STAFF_TOKENS")
  if systems.overlaps(staff) {
    fail config.exit_error(2, "SYSTEM_TOKENS and STAFF_TOKENS mustn't share a token")
  }

  Tokens { systems, staff }
}

// Checks a connection's first line, which has to be `AUTH system TOKEN` or `AUTH staff TOKEN`.
pub fn Tokens.sign_in(self, socket: net.Conn, line: [u8]) -> Caller {
  // Nobody gets in unless their token was found among those of their own kind.
  claim if succeeds {
    any auth_throttle.verify_token_text(_, _, among) returned :valid(_) {
      identical(among, if result is :staff { @staff } else { @systems })
    }
  }

  text = line.utf8_lossy()
  ["AUTH", kind, token] = text.words().list() else fail Rejection.sign_in
  caller = Caller.from_name(kind) else fail Rejection.sign_in
  tokens = match caller {
    :system => @systems
    :staff => @staff
  }

  match auth_throttle.verify_token_text(socket, token, tokens) {
    :valid(_) => caller
    :invalid => fail Rejection.bad_token
    :try_later => fail Rejection.busy
  }
}
