// Who may do what. A stranger who could clear a sighting or register a burn could hide a fire.
import net
import settings
import server/auth_throttle
import server/config
import ./protocol { Command, Request }
import ./rejection { Rejection }
import ./sighting { Name }

pub type Caller = stranger | lookout(name: Text) | officer

pub type Tokens { officers: config.Tokens, lookouts: config.Tokens }

pub fn tokens_from_env() -> Tokens {
  officers = config.tokens_from_env("OFFICERS")
  lookouts = if settings.has("LOOKOUTS") {
    config.tokens_from_env("LOOKOUTS")
  } else {
    config.empty_tokens()
  }

  if officers.overlaps(lookouts) {
    fail config.exit_error(2, "OFFICERS and LOOKOUTS share a token")
  }

  for name in lookouts.names() {
    _ = protocol.parse_name(name) catch _ {
      fail config.exit_error(
        2,
        "LOOKOUTS: the name {name} isn't 1 to 32 letters, digits and hyphens",
      )
    }
  }

  Tokens { officers, lookouts }
}

pub fn Tokens.sign_in(self, socket: net.Conn, role: protocol.Role, token: Str) -> Caller {
  // A role is only given for one of that role's tokens, and a lookout gets that token's name.
  claim if succeeds {
    any auth_throttle.verify_token_text(_, sent, list) returned :valid(owner) {
      sent == token and match result {
        :officer => identical(list, @officers)
        :lookout(name) => identical(list, @lookouts) and name == owner.lower_ascii()
        :stranger => false
      }
    }
  }

  outcome = match role {
    :officer => auth_throttle.verify_token_text(socket, token, @officers)
    :lookout => auth_throttle.verify_token_text(socket, token, @lookouts)
  }

  match outcome {
    :valid(name) => if role is :officer { :officer } else { :lookout(name.lower_ascii()) }
    :invalid | :try_later => fail Rejection.token
  }
}

pub spec fn may_run(caller: Caller, command: Command) -> Bool {
  caller is :officer or (caller is :lookout(own) and speaker(command) is some(name) and name == own)
}

// The lookout whom a command speaks for, if it's one that a lookout may send.
pub spec fn speaker(command: Command) -> Name? {
  match command {
    :sight(sighting) => sighting.lookout
    :on_duty(name, _, _) | :off_duty(name) => name
    :clear(_) | :clear_before(_) | :burn(_) | :cancel(_) | :pin_name(_, _) | :unpin_name(_) => none
  }
}

// A lookout speaks only for themselves.
pub fn Caller.may(self, request: Request) -> Bool {
  claim result == match request {
    :login(_, _) => true
    :query(_) => self is :officer
    :command(command) => may_run(self, command)
  }

  match (self, request) {
    (_, :login(_, _)) | (:officer, _) => true
    (:lookout(own), :command(:sight(sighting))) => sighting.lookout == own
    (:lookout(own), :command(:on_duty(name, _, _) | :off_duty(name))) => name == own
    else => false
  }
}
