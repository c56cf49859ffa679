// Handles one connection. A write gets its reply only once it's on disk.
import cores
import error
import net
import server/listener
import server/rules
import ./access { Caller, Tokens }
import ./commands
import ./earth { Declination }
import ./lists { Lists }
import ./protocol { Command, Query }
import ./rejection { Rejection }
import ./replies
import ./state { database }

const max_line_size = 4_096

pub const options: listener.Options = listener.Options {
  idle_timeout: 1h,  // A lookout may have nothing to report for a long time.
  request_read_timeout: 2m,
  shutdown_timeout: 4s,
}

pub data Setup { tokens: Tokens, declination: Declination? }

pub fn handle_connection(edit connection: listener.Connection, setup: Setup) {
  // Nothing is read or changed unless the latest login on this connection allows it.
  claim before answer(_) { last Tokens.sign_in returned :officer }
  claim before save(command) {
    last Tokens.sign_in returned who and access.may_run(who, command)
  }

  var caller = Caller.stranger
  loop {
    invariant caller is :stranger or (last Tokens.sign_in returned who and who == caller)

    connection.mark_idle()  // A shutdown doesn't wait for a connection that is between requests.
    line = connection.read_line(max_line_size)
    if line.trim().is_empty() { continue }
    reply = respond(connection.socket, edit caller, setup, line) catch e {
      match e {
        // The client may be speaking another protocol, so its later lines mustn't run as commands.
        Rejection(:unknown) => return connection.send("ERR {Rejection.unknown}\n")
        Rejection(:token) => return connection.send("ERR {Rejection.token}\n")
        Rejection(reason) => "ERR {reason}"
        error.Error(failure) => {
          Log.line("can't save a change: {failure}")
          return connection.send("ERR down: send it again later\n")
        }
      }
    }

    connection.send("{reply}\n")
  }
}

fn respond(socket: net.Conn, edit caller: Caller, setup: Setup, line: [u8]) -> Text {
  request = protocol.parse(line, setup.declination)
  if not caller.may(request) { fail Rejection.denied }
  match request {
    :login(role, token) => {
      caller = setup.tokens.sign_in(socket, role, token)
      "OK"
    }
    :query(query) => answer(query)
    :command(command) => save(command)
  }
}

fn save(command: Command) -> Text {
  database.change(rules.no_caller(), (state, tx) => {
    if command is :off_duty(_) { tx.allow_when_full() }  // It adds a row, but mustn't be refused.
    commands.run(edit state, command, tx.now)
  })
}

fn answer(query: Query) -> Text {
  match query {
    :sightings => replies.listing(database.state().entries().map(replies.sighting_line))
    :lookouts => replies.listing(database.state().roster().map(replies.lookout_line))
    :burns => replies.listing(database.state().burn_register().map(replies.burn_line))
    :report => work_out(lists => replies.report(lists))
    :trails(minutes) => work_out(lists => replies.trails(lists, minutes))
  }
}

// The reply is worked out on another thread, so that lookouts are still heard meanwhile.
fn work_out(reply_to: pure fn(Lists) -> Text) -> Text {
  lists = database.state().lists()
  cores.compute(() => reply_to(lists)) else fail Rejection.busy
}

pub fn send_goodbye(socket: net.Conn, reason: listener.EndReason) {
  match reason {
    :full => _ = Net.write(socket, "ERR {Rejection.busy}\n")
    :too_long => _ = Net.write(socket, "ERR long line\n")
    :draining | :idle | :stopped(_) | :closed | :aborted => {}
  }
}
