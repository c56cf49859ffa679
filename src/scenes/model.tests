// The whole server against the plain model in ledger.tests.
import server/scenarios { close, power_loss, start, write_bytes }
import ../audit
import ../ledger { Ledger, Listing, Order, User }
import ../main { with_server }
import ../muddle { Look, OfFour, Permit }
import ./desk { say, token_for }

with scenarios

type Step =
  | orders(connection: OfFour, Orders)
  | login(connection: OfFour, as_officer: Bool, token_of: User)
  | hang_up(connection: OfFour)
  | power_cut

type Orders = List<Order> where it.size <= 8
type Steps = List<Step> where it.size <= 16

// The model, and who is logged in on each of four connections.
data Office { ledger: Ledger = Ledger {}, users: [User; 4] = [:nobody; 4] }

fn Office.log_in(edit self, connection: OfFour, as_officer: Bool, user: User) {
  role = if as_officer { "OFFICER" } else { "LOOKOUT" }
  reply = write_bytes("line-{connection}", "LOGIN {role} {token_for(user)}\n", 10s)
  if user is not :nobody and as_officer == (user is :officer) {
    expect reply.bytes() == "OK\n"
    @users[connection] = user
  } else {
    expect reply.bytes() == "ERR token not accepted\n" and reply.is_closed()
    @hang_up(connection)
  }
}

fn Office.hang_up(edit self, connection: OfFour) {
  _ = write_bytes("line-{connection}", "", 1ms)  // A scene can only close one that it has opened.
  close("line-{connection}")
  @users[connection] = :nobody
}

// Each user starts on a connection of their own.
fn Office.open(edit self) {
  for connection in 1..4 { @log_in(connection, connection == 3, User.all[connection]) }
}

// Every reply is compared in full, so a refusal can't give away a token or what's on a list.
fn Office.give(edit self, connection: OfFour, order: Order) {
  reply = say("line-{connection}", order.line())
  if not @users[connection].may_give(order) {
    expect reply == ledger.denied
  } else if @ledger.carry_out(order, Clock.now()) is some(expected) {
    expect reply == expected
  } else {
    _ = audit.check_report(reply, @ledger.entries, @ledger.register.values(), @ledger.lookouts())
  }
}

fn Office.take_step(edit self, step: Step) {
  match step {
    :orders(connection, orders) => for order in orders { @give(connection, order) }
    :login(connection, as_officer, user) => @log_in(connection, as_officer, user)
    :hang_up(connection) => @hang_up(connection)
    :power_cut => {
      power_loss()
      start([])
      for connection in 0..4 { @hang_up(connection) }
      @open()
    }
  }
}

// The day begins with a few lines from the officer, so that there's something to harm.
test "whoever sends what, the server replies and saves as the model does" (
  steps: Steps,
  seed: Int,
) {
  with_server(() => {
    var office = Office {}
    office.open()
    morning = muddle.busy(seed)
    for look in morning.looks { office.give(3, :sight(look)) }
    for at, permit in morning.permits { office.give(3, :burn(permit, at % 3)) }

    for step in steps { office.take_step(step) }

    office.log_in(0, true, :officer)
    for listing in Listing.all { office.give(0, :list(listing)) }
  })
}

test "each user may do just what the model allows, whoever was logged in before" {
  (before, user) = (each(User.tower_1, User.officer), each(User.all))
  with_server(() => {
    var office = Office {}
    office.log_in(0, before is :officer, before)
    office.log_in(0, user is :officer, user)
    look = muddle.busy(1).looks[0]
    for tower in 0..4 {
      for order in [Order.sight(Look { ..look, tower }), :on(tower), :off(tower)] {
        office.give(0, order)
      }
    }

    burn = Order.burn(Permit { smoke: 0, shift: 0, size: 0, starts: 0, lasts: 0 }, 0)
    for order in [burn, :cancel(0), :pin(0, 1), :unpin(0), :clear(1), :clear_before(3)] {
      office.give(0, order)
    }

    for listing in Listing.all { office.give(0, :list(listing)) }
  })
}
