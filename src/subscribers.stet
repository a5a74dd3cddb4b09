// Handles a subscriber's connection, which owns its subscriptions. It reads only what's already on
// disk, so no crash can take back a verdict.
import server/listener
import server/saved_state
import ./forecast { Name }
import ./pace { Meter, Turn }
import ./protocol { Request }
import ./refusal { Refusal }
import ./replies
import ./seats
import ./state { database, State }
import ./subscription { Subscription }
import ./tally { Question }

const max_line_size = 256
const max_places = 100  // for subscriptions on one connection, where each period takes one

pub const options: listener.Options = listener.Options {
  files_per_connection: 0,
  memory_per_connection: 2 << 20,  // The tallies can take 1.1 MB, and a reply is made beside them.
  read_timeout: 30s,
  shutdown_timeout: 4s,
  accept_queue_timeout: forever,  // Otherwise one address's hang-ups get everyone turned away.
}

type Subscriber { subscriptions: Map<Name, Subscription> = Map() }

// A look takes in what has been saved since the last one. This says which lines it returns.
type Report = new_answers | status

spec fn Subscriber.follows(self, state: State) -> Bool {
  every _, subscription in @subscriptions { subscription.follows(state) }
}

spec fn Subscriber.is_up_to_date(self, state: State) -> Bool {
  every _, subscription in @subscriptions { subscription.is_up_to_date(state) }
}

pub fn handle_connection(edit connection: listener.Connection) {
  claim never uses saved_state.Store except [saved_state.Database.state, saved_state.Database.watch]

  // Only a look finds answers, and the connection never waits without having sent the latest.
  claim never uses Subscriber.catch_up except [Subscriber.look]
  claim before listener.Connection.read_line_or(_, _, _, _) {
    last Subscriber.look returned lines
      and last listener.Connection.send(_, sent) returned _
      and sent == lines.bytes
  }

  claim before Meter.rest(_, _, _) {
    last Subscriber.look returned lines
      and last listener.Connection.send(_, sent) returned _
      and sent == lines.bytes
  }

  _seat = seats.take_seat(connection.source(), options) else fail listener.EndReason.full
  var subscriber = Subscriber {}, meter = Meter(connection.source())
  loop {
    connection.send(subscriber.look(:new_answers, edit connection, edit meter))
    meter.rest(edit connection, subscriber.undecided_count())
    news = database.watch(state => subscriber.is_behind(state)) catch failure {
      Log.line("can't watch for new runs: {failure}")
      fail listener.EndReason.aborted
    }

    subscriber.set_when_to_drop(edit connection)
    connection.mark_idle()
    line = connection.read_line_or(max_line_size, news.key, () => news.is_due()) else continue
    reply = {
      request = admit(line, edit meter)
      subscriber.respond(request, edit connection, edit meter)
    } catch Refusal(refusal) {
      if refusal is :unknown_command { return connection.send(replies.refusal(refusal)) }
      replies.refusal(refusal)
    }

    connection.send(reply)
  }
}

fn Subscriber.set_when_to_drop(self, edit connection: listener.Connection) {
  if @subscriptions.is_empty() {
    connection.idle_timeout = options.idle_timeout
    return
  }

  // A subscriber may only listen. TCP keepalive drops a dead one.
  connection.idle_timeout = forever

  // A full listener would otherwise give its seat to a newcomer, if it's slow to finish a line.
  connection.evict_when_full = :never
}

// ## Commands

// Every line counts toward the address's work, but a malformed one isn't among its commands.
fn admit(line: [u8], edit meter: Meter) -> Request {
  meter.charge_for_line()
  request = protocol.parse_request(line)
  if not meter.spend_command() { fail Refusal.slow_down }
  request
}

fn Subscriber.respond(
  edit self,
  request: Request,
  edit connection: listener.Connection,
  edit meter: Meter,
) -> Text {
  match request {
    :subscribe(name, question) => {
      if @subscriptions.has(name) { fail Refusal.name_in_use }
      if @places_taken() + places_for(question) > max_places { fail Refusal.too_many_subscriptions }
      if meter.is_swamped() { fail Refusal.slow_down }
      @subscriptions[name] = Subscription(question, database.state())
      "OK\n"
    }
    :unsubscribe(name) => {
      if not @subscriptions.has(name) { fail Refusal.unknown_subscription }
      @subscriptions.retain((other, _) => other != name)
      "OK\n"
    }
    :status => @look(:status, edit connection, edit meter)
  }
}

fn places_for(question: Question) -> Size { question.periods?.count else 1 }

fn Subscriber.places_taken(self) -> Size {
  @subscriptions.map((_, subscription) => places_for(subscription.question)).sum()
}

// ## Looking for answers

fn Subscriber.undecided_count(self) -> Size {
  @subscriptions.map((_, subscription) => subscription.undecided.size).sum()
}

fn Subscriber.is_behind(self, state: State) -> Bool {
  // A connection is woken if any one of its subscriptions is due an answer.
  claim if @follows(state) { result == not @is_up_to_date(state) }

  @subscriptions.any((_, subscription) => subscription.is_behind(state))
}

// Looks at the latest State, in a turn of the connection's address.
fn Subscriber.look(
  edit self,
  report: Report,
  edit connection: listener.Connection,
  edit meter: Meter,
) -> Text {
  // It returns the answers that it finds, and only a connection with no subscription skips them.
  claim if succeeds and not (old @subscriptions).is_empty() {
    last Subscriber.catch_up returned answers
      and if report is :status { result.starts_with(answers) } else { result == answers }
  }

  claim Subscriber.catch_up.calls.size <= Int(not (old @subscriptions).is_empty())

  // Once it has begun to count, it only ends early when giving way does.
  claim if fails { Subscriber.catch_up never called or Turn.give_way failed _ }

  // There's nothing to count, and a swamped address's newcomers should be refused without a wait.
  if @subscriptions.is_empty() {
    return if report is :status { "OK\n" } else { "" }
  }

  connection.flush()
  connection.mark_idle()
  meter.take_turn(turn => match report {
    :new_answers => @catch_up(database.state(), edit turn)
    :status => @status(database.state(), edit turn)
  })
}

// Returns a line for each new answer. One subscription may read 50 million levels, so it gives way
// before each. It keeps to one State, so its waits change neither its answers nor their order.
fn Subscriber.catch_up(edit self, state: State, edit turn: Turn) -> Text {
  // It only ends early when giving way does.
  claim fails == Turn.give_way failed _

  // No subscription is skipped or dropped.
  claim if (old self).follows(state) { @follows(state) and (fails or @is_up_to_date(state)) }
  claim every name: Name { @subscriptions.has(name) == (old @subscriptions).has(name) }

  var lines = ""
  for name, edit subscription in @subscriptions {
    // It hurries once its State holds runs that have been cleared, to give back their memory.
    turn.give_way(can_wait: () => database.state().first_kept() == state.first_kept())
    for answer in subscription.catch_up(state) { lines.add(replies.answer(state, name, answer)) }
  }

  lines
}

// Returns any new answers, a line for each verdict that's still to come, and then OK.
fn Subscriber.status(edit self, state: State, edit turn: Turn) -> Text {
  claim fails == Turn.give_way failed _

  // An answer that's found here is no longer owed, so it has to be in the reply.
  claim if succeeds {
    last Subscriber.catch_up returned answers and result.starts_with(answers)
  }

  claim Subscriber.catch_up.calls.size == 1

  var lines = @catch_up(state, edit turn)
  for name, subscription in @subscriptions {
    for tally in subscription.undecided { lines.add(replies.pending(state, name, tally)) }
  }

  lines.add("OK\n")
  lines
}
