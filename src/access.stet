// Who may do what. A stranger who could clear a sighting or register a burn could hide a fire.
import net
import settings
import server/auth_throttle
import server/config
import ./protocol { Request }
import ./rejection { Rejection }

pub type Caller = stranger | lookout(name: Text) | officer

pub type Tokens { officers: config.Tokens, lookouts: config.Tokens }

pub fn tokens_from_env() -> Tokens {
  officers = config.tokens_from_env("OFFICERS")
  lookouts = if settings.has("LOOKOUTS") {
    config.tokens_from_env("LOOKOUTS")
  } else {
    config.empty_tokens()
  }

  if officers.overlaps(lookouts) {
    fail config.exit_error(2, "OFFICERS and LOOKOUTS share a token")
  }

  Tokens { officers, lookouts }
}

pub fn Tokens.sign_in(self, socket: net.Conn, role: protocol.Role, token: Str) -> Caller {
  outcome = match role {
    :officer => auth_throttle.verify_token_text(socket, token, @officers)
    :lookout => auth_throttle.verify_token_text(socket, token, @lookouts)
  }

  match outcome {
    :valid(name) => if role is :officer { :officer } else { :lookout(name.lower_ascii()) }
    :invalid | :try_later => fail Rejection.token
  }
}

// A lookout speaks only for themselves.
pub fn Caller.may(self, request: Request) -> Bool {
  match (self, request) {
    (_, :login(_, _)) | (:officer, _) => true
    (:lookout(own), :command(:sight(sighting))) => sighting.lookout == own
    (:lookout(own), :command(:on_duty(name, _, _) | :off_duty(name))) => name == own
    else => false
  }
}
