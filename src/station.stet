// The state that all connections share: the air, who is signed in, and what each has yet to be
// sent. A change to the air and its notices are made in one step, so everyone hears the same story.
import clock
import shared_state { SharedState, Table, Tx, Visitor }
import tasks
import ./air { Air, Command, Notice, Refusal, Turn }
import ./arrivals { Arrival }
import ./playout
import ./protocol { Goodbye, Request }

pub const max_outbox_size = 64 << 10  // A client that falls further behind is signed out.
const output_added = tasks.Notify.new()
pub const air_changed = tasks.Notify.new()

// One sign-in. A source that signs in again gets a new id, which ends its earlier session.
// Only this module can make one.
pub type Session { pub readonly name: Text, id: Int }

// What a connection is to send next: all that was in its client's outbox, or else a goodbye. After
// a goodbye, `is_last` is set, and the connection ends.
pub data Delivery { text: Text, is_last: Bool }

// A connection has two numbers, because sign-ins can come in a different order from openings.
// `arrival` counts openings, and decides which of two connections stays. `session_id` counts
// sign-ins, so a new one is above all earlier ones, which proves that an ended session never comes
// back. An arrival can't do that job, since a held-up HELLO may sign in with a lower one.
data Client {
  session_id: Int,
  arrival: Arrival,
  outbox: Text = "",  // The lines that it has yet to be sent.
}

pub shared port Shared = SharedState<Station>

pub type Station {
  pub readonly air: Air,
  clients: Table<Text, Client> = Table(),
  last_session_id: Int = 0,
  dropped: Table<Session, ()> = Table(),  // These fell too far behind, and are still connected.
}
  // A session that has ended, or was replaced, never comes back.
  claim every method { @last_session_id >= old @last_session_id }
  claim every method {
    every name: Text {
      if @session_id(name) is some(id) {
        id == (old self).session_id(name) or id > old @last_session_id
      }
    }
  }
  claim every name: Text {
    if @clients.get(name) is some(client) { client.session_id <= @last_session_id }
  }
  // A connection is only ever replaced by one that was opened after it.
  claim every method {
    every name: Text {
      if (old @clients).get(name) is some(was) and @clients.get(name) is some(now) {
        if now.session_id == was.session_id {
          now.arrival == was.arrival
        } else {
          now.arrival > was.arrival
        }
      }
    }
  }
  // A session that was dropped is remembered until its connection ends, so that it can be told why.
  claim every method except [sign_out] {
    every session: Session {
      if (old self).was_dropped(session) { @was_dropped(session) }
    }
  }
  claim every pub method except [drop_slow_clients] {
    every session: Session {
      if @was_dropped(session) { (old self).was_dropped(session) }
    }
  }
  // Everyone who stays signed in is sent all the news, in order, and nothing else. The methods that
  // are left out say the same, with what they do for the one source.
  claim every pub method except [sign_in, answer, take_outbox] {
    every name: Text { is_sent(old self, self, name, news(old self, self)) }
  }
  // So a studio hears of any handover to it, since there's none to one that isn't signed in.
  claim every name: Text {
    if @air.handover?.to == name { @clients.has(name) }
  }
  claim every method { (old @air.history).is_prefix_of(@air.history) }
  // Only a command or a deadline changes who is live.
  claim every pub method except [answer, expire] { @air.live == old @air.live }
  claim every method {
    every turn: Turn {
      if (old @air).is_over(turn) { @air.is_over(turn) }
    }
  }

// This is none unless that source is signed in.
spec fn Station.session_id(self, name: Str) -> Int? { @clients.get(name)?.session_id }

spec fn Station.has_ended(self, session: Session) -> Bool {
  @session_id(session.name) != session.id
}

spec fn Station.is_too_slow(self, name: Str) -> Bool {
  @clients.get(name) is some(client) and client.outbox.size > 65_536
}

// Nobody was signed in or out.
spec fn keeps_sessions(before: Station, after: Station) -> Bool {
  after.last_session_id == before.last_session_id
    and every name: Text { after.session_id(name) == before.session_id(name) }
}

// Whether a command is in order. An offer also needs its studio to be signed in.
spec fn Station.allows(self, sender: Str, command: Command) -> Bool {
  @air.allows(sender, command) and not @offers_to_absent(command)
}

spec fn Station.offers_to_absent(self, command: Command) -> Bool {
  command is :offer(_, to) and @air.is_studio(to) and @session_id(to) is none
}

// Whether just this text was added to a source's outbox, if it's signed in both before and after.
spec fn is_sent(before: Station, after: Station, name: Str, text: [u8]) -> Bool {
  was = before.clients.get(name) else return true
  now = after.clients.get(name) else return true
  now.outbox == was.outbox + text
}

// The lines for all that has happened to the air between the two.
spec fn news(before: Station, after: Station) -> [u8] {
  protocol.wording(after.air.history[min(before.air.history.size, after.air.history.size)..])
}

proof fn news_adds_up(first: Station, second: Station, third: Station) {
  require first.air.history.is_prefix_of(second.air.history)
  require second.air.history.is_prefix_of(third.air.history)
  claim news(first, third) == news(first, second) + news(second, third)
}

// Everyone is sent the same news, and after it that one source is sent the reply.
spec fn sends_news(before: Station, after: Station, name: Str, reply: [u8]) -> Bool {
  is_sent(before, after, name, news(before, after) + reply) and every other: Text {
    other == name or is_sent(before, after, other, news(before, after))
  }
}

// That one source is sent the text, and the others nothing.
spec fn sends_only(before: Station, after: Station, name: Str, text: [u8]) -> Bool {
  is_sent(before, after, name, text)
    and every other: Text { other == name or is_sent(before, after, other, []) }
}

// Nobody but that source was signed in or out.
spec fn keeps_others(before: Station, after: Station, name: Str) -> Bool {
  every other: Text {
    other == name or after.session_id(other) == before.session_id(other)
  }
}

// The live source is still on air, and only a handover to that source was canceled.
spec fn disconnects(before: Air, after: Air, name: Str) -> Bool {
  is_to_source = before.handover?.to == name
  after.live == before.live and after.handover == if is_to_source { none } else { before.handover }
}

// If that source is a playout system, it's now down. The others are as they were.
spec fn goes_down(before: Air, after: Air, name: Str) -> Bool {
  playout.records(before.playout, after.playout, name, none)
}

pub fn Station.new(air: Air) -> Station {
  proved require air.handover is none
  claim every name: Text { result.session_id(name) is none }

  Station { air }
}

fn Station.visit_tables(edit self, edit visitor: Visitor) {
  @clients.visit(edit visitor)
  @dropped.visit(edit visitor)
}

pub fn new(air: Air) -> SharedState<Station> {
  proved require air.handover is none

  shared_state.new(Station(air), Station.visit_tables)
}

// Takes a step that adds to the outboxes, and at once drops anyone whom it leaves too far behind.
pub fn change<R: Owned>(step: pure fn(edit Station, edit Tx) -> R allowing clock.Rerunnable) -> R {
  claim Station.drop_slow_clients called

  shared_state.change(Shared, (state, tx) => {
    outcome = step(edit state, edit tx)
    state.drop_slow_clients(edit tx)
    outcome
  })
}

// This is woken whenever `has_output` may have become true for a session with this name.
pub fn output_key(name: Str) -> tasks.Notify { output_added.derive_from_text(name) }

// The connection that was opened last wins, so that a dead one can't lock a studio out, and a
// held-up HELLO can't end a working one. So if the source is already signed in on a connection that
// wasn't opened before this one, this changes nothing and returns none.
pub fn Station.sign_in(edit self, edit tx: Tx, name: Str, arrival: Arrival) -> Session? {
  claim (result is none)
    == ((old @clients).get(name) is some(current) and current.arrival >= arrival)
  claim if result is some(session) {
    session.name == name and not @has_ended(session) and session.id > old @last_session_id
  } else {
    identical(self, old self)
  }

  claim keeps_others(old self, self, name)
  claim if result is none or (old self).session_id(name) is none {
    @air == old @air
  } else {
    disconnects(old @air, @air, name) and goes_down(old @air, @air, name)
  }

  claim every other: Text {
    other == name or is_sent(old self, self, other, news(old self, self))
  }

  // The newcomer is sent the status as it is now, so it has missed nothing.
  claim if result is not none {
    @clients.get(name) is some(client)
      and client.arrival == arrival
      and client.outbox == protocol.wording(@air.status()) + "OK {name}\n"
  }

  if @clients.get(name) is some(current) and current.arrival >= arrival { return none }
  @remove_client(edit tx, name)
  @last_session_id += 1
  @clients.put(name, Client { session_id: @last_session_id, arrival })
  tx.log_after_commit("signed in: {name}")
  @tell_status(edit tx, name)
  @tell(edit tx, name, "OK {name}")
  Session { name, id: @last_session_id }
}

pub fn Station.sign_out(edit self, edit tx: Tx, session: Session) {
  claim if (old self).has_ended(session) {
    identical(self, Station { ..old self, dropped: @dropped })
  } else {
    @session_id(session.name) is none
      and keeps_others(old self, self, session.name)
      and disconnects(old @air, @air, session.name)
      and goes_down(old @air, @air, session.name)
  }

  claim every other: Session {
    @was_dropped(other) == (other != session and (old self).was_dropped(other))
  }

  @dropped.remove(session)
  if @is_current(session) { @remove_client(edit tx, session.name) }
}

// Their backlog is dropped too, since they'll get the current status when they sign in again.
pub fn Station.drop_slow_clients(edit self, edit tx: Tx) {
  claim every name: Text {
    @session_id(name)
      == if (old self).is_too_slow(name) { none } else { (old self).session_id(name) }
  }

  claim every session: Session {
    is_dropped_now = not (old self).has_ended(session) and @has_ended(session)
    @was_dropped(session) == ((old self).was_dropped(session) or is_dropped_now)
  }

  // Only a handover to one of them is canceled.
  claim @air == old @air or any name: Text {
    (old self).is_too_slow(name) and disconnects(old @air, @air, name)
  }

  slow_names = Set.of(@slow_names())
  for name in slow_names {
    invariant every other: Text {
      is_dropped = slow_names.has(other) and not _rest.has(other)
      @session_id(other) == if is_dropped { none } else { (old self).session_id(other) }
    }

    invariant every session: Session {
      is_dropped_now = not (old self).has_ended(session) and @has_ended(session)
      @was_dropped(session) == ((old self).was_dropped(session) or is_dropped_now)
    }

    invariant (old @air.history).is_prefix_of(@air.history)
    invariant every other: Text { is_sent(old self, self, other, news(old self, self)) }

    @dropped.put(Session { name, id: @clients.at(name).session_id }, ())
    @remove_client(edit tx, name)
    tx.wake_all(output_key(name))
  }
}

// Playout systems come first, best first, since that's the order for the notices of one moment.
fn Station.slow_names(self) -> List<Text> {
  claim every name: Text { result.has(name) == @is_too_slow(name) }

  systems = @air.playout.names
  names = @signed_in_names().filter(name => @clients.at(name).outbox.size > max_outbox_size)
  names.sorted_by(name => systems.find(name) else systems.size)
}

fn Station.remove_client(edit self, edit tx: Tx, name: Str) {
  claim @session_id(name) is none and keeps_others(old self, self, name)
  claim @last_session_id == old @last_session_id and identical(@dropped, old @dropped)
  claim every other: Text { is_sent(old self, self, other, news(old self, self)) }
  claim if (old self).session_id(name) is none {
    @air == old @air
  } else {
    disconnects(old @air, @air, name) and goes_down(old @air, @air, name)
  }

  if not @clients.has(name) { return }
  @clients.remove(name)
  tx.log_after_commit("signed out: {name}")
  notices = @air.disconnect(name)
  @announce(edit tx, notices)
}

// Answers a line, which is none if it couldn't be parsed. The reply follows any notices it causes.
pub fn Station.answer(
  edit self,
  edit tx: Tx,
  session: Session,
  request: Request?,
  now: MonotonicTime,
) {
  claim if (old self).has_ended(session) { identical(self, old self) }
  claim keeps_sessions(old self, self)

  // The air is only given the command that was sent, as the source that sent it.
  spec sender = session.name
  claim before Air.obey(sender: source, command: command, now: time) {
    source == sender and request == :command(command) and time == now
  }

  // It's carried out if it's in order, and otherwise nothing changes.
  claim if not (old self).has_ended(session) and not (old @air).is_overdue(now) {
    if request is some(:command(command)) and (old self).allows(sender, command) {
      air.carries_out(old @air, @air, sender, command, now)
    } else {
      @air == old @air
    }
  }

  // Even if a deadline has just passed, only an offer to an absent studio is kept from the air.
  claim if not (old self).has_ended(session) and request is some(:command(command)) {
    Air.obey called or (old self).offers_to_absent(command)
  }

  // Whatever one source sends, it can't take the air from another that keeps up its heartbeats.
  claim if (old @air).is_studio(old @air.live.source)
      and old @air.live.source != sender
      and not (old @air).is_heartbeat_late(now) {
    @air.live == old @air.live
  }

  // Nothing can keep a presenter off the air while a playout system is live, and no handover
  // survives.
  claim if not (old self).has_ended(session)
      and (old @air).is_studio(sender)
      and not (old @air).is_studio(old @air.live.source)
      and not (old @air).is_heartbeat_late(now)
      and request == :command(:take_over(old @air.live.turn)) {
    @air.live.source == sender
      and if old @air.handover is some(handover) { @air.is_over(handover.turn) }
  }

  // A message that comes too late can't save a turn or a handover, even if the timer hasn't run.
  claim if not (old self).has_ended(session) {
    if (old @air).is_heartbeat_late(now) { @air.is_over(old @air.live.turn) }
  }

  claim if not (old self).has_ended(session) and old @air.handover is some(handover) {
    if (old @air).is_heartbeat_late(now) or (old @air).is_handover_late(now) {
      @air.is_over(handover.turn)
    }
  }

  // Everyone is sent the news, and then the sender one reply, which is OK only if it was obeyed.
  claim if not (old self).has_ended(session) {
    match request {
      none => sends_news(old self, self, session.name, "ERR bad_command\n")
      some(:status) =>
        sends_news(old self, self, session.name, protocol.wording(@air.status()) + "OK\n")
      some(:command(_)) => if Air.obey returned _ {
        sends_news(old self, self, session.name, "OK\n")
      } else {
        any refusal: Refusal {
          sends_news(old self, self, session.name, "ERR {refusal.name}\n")
        }
      }
    }
  }

  if not @is_current(session) { return }
  @expire(edit tx, now)
  spec expired = self
  match request else return @tell(edit tx, session.name, "ERR bad_command") {
    :status => @tell_status(edit tx, session.name)
    :command(command) => @obey(edit tx, session.name, command, now) catch refusal {
      return @tell(edit tx, session.name, "ERR {refusal.name}")
    }
  }

  // The news is that of the deadlines, and then that of the command.
  proof news_adds_up(old self, expired, self)
  prove if request is some(:command(_)) {
    every name: Text { is_sent(old self, self, name, news(old self, self)) }
  }

  @tell(edit tx, session.name, "OK")
}

fn Station.obey(edit self, edit tx: Tx, name: Str, command: Command, now: MonotonicTime)
    fails Refusal {
  proved require not @air.is_overdue(now)
  claim succeeds == (old self).allows(name, command)
  claim if fails {
    identical(self, old self)
  } else {
    air.carries_out(old @air, @air, name, command, now)
  }

  claim if succeeds and command is :take_over(_) and old @air.handover is some(handover) {
    @air.is_over(handover.turn)
  }

  claim keeps_sessions(old self, self)
  claim every other: Text { is_sent(old self, self, other, news(old self, self)) }

  if command is :offer(_, to) and @air.is_studio(to) and not @clients.has(to) {
    fail Refusal.not_connected
  }

  notices = @air.obey(name, command, now)
  @announce(edit tx, notices)
  tx.wake_all(air_changed)
}

pub fn Station.expire(edit self, edit tx: Tx, now: MonotonicTime) {
  claim keeps_sessions(old self, self) and not @air.is_overdue(now)
  claim if not (old @air).is_overdue(now) { @air == old @air }
  claim if (old @air).is_heartbeat_late(now) {
    @air.has_just_fallen_back(none, :silence, now)
  } else {
    @air.live == old @air.live
  }

  claim if old @air.handover is some(handover) {
    @air.handover == handover or @air.is_over(handover.turn)
  }

  notices = @air.expire(now)
  @announce(edit tx, notices)
}

pub fn Station.has_output(self, session: Session) -> Bool {
  claim result == (@has_ended(session) or @clients.get(session.name)?.outbox != "")

  not @is_current(session) or @clients.at(session.name).outbox != ""
}

pub fn Station.take_outbox(edit self, session: Session) -> Delivery {
  claim result.is_last == (old self).has_ended(session)
  claim if result.is_last {
    identical(self, old self)
      and result.text == if @was_dropped(session) { "BYE too_slow\n" } else { "BYE replaced\n" }
  }

  claim keeps_sessions(old self, self) and @air == old @air
  claim every other: Text { other == session.name or is_sent(old self, self, other, []) }

  // All that was waiting is handed over, just once.
  claim if not (old self).has_ended(session) {
    result.text == (old @clients).get(session.name)?.outbox
      and @clients.get(session.name)?.outbox == ""
  }

  if not @is_current(session) {
    goodbye: Goodbye = if @was_dropped(session) { :too_slow } else { :replaced }
    return Delivery { text: goodbye.line, is_last: true }
  }

  Delivery { text: replace(edit @clients.at_to_edit(session.name).outbox, ""), is_last: false }
}

fn Station.is_current(self, session: Session) -> Bool {
  @clients.get(session.name)?.session_id == session.id
}

fn Station.was_dropped(self, session: Session) -> Bool { @dropped.has(session) }

fn Station.announce(edit self, edit tx: Tx, notices: [Notice]) {
  claim keeps_sessions(old self, self) and @air == old @air
  claim every name: Text { is_sent(old self, self, name, protocol.wording(notices)) }

  for done, notice in notices {
    invariant every name: Text {
      is_sent(old self, self, name, protocol.wording(notices[..done]))
    }

    line = protocol.notice_line(notice)
    tx.log_after_commit("announced {line}")
    @tell_everyone(edit tx, line)
  }
}

fn Station.tell_everyone(edit self, edit tx: Tx, line: Str) {
  claim keeps_sessions(old self, self) and @air == old @air
  claim every name: Text { is_sent(old self, self, name, line + "\n") }

  // A Table doesn't promise to list each key just once, and a Set does.
  names = Set.of(@signed_in_names())
  for name in names {
    invariant keeps_sessions(old self, self) and @air == old @air
    invariant every other: Text {
      is_sent(old self, self, other, if _rest.has(other) { [] } else { line + "\n" })
    }

    @tell(edit tx, name, line)
  }
}

fn Station.signed_in_names(self) -> List<Text> {
  claim every name: Text { result.has(name) == @clients.has(name) }

  @clients.keys()
}

fn Station.tell_status(edit self, edit tx: Tx, name: Str) {
  claim keeps_sessions(old self, self) and @air == old @air
  claim sends_only(old self, self, name, protocol.wording(@air.status()))

  notices = @air.status()
  for done, notice in notices {
    invariant sends_only(old self, self, name, protocol.wording(notices[..done]))

    @tell(edit tx, name, protocol.notice_line(notice))
  }
}

fn Station.tell(edit self, edit tx: Tx, name: Str, line: Str) {
  claim keeps_sessions(old self, self) and @air == old @air
  claim sends_only(old self, self, name, line + "\n")

  @clients.at_to_edit(name).outbox.add("{line}\n")
  tx.wake_all(output_key(name))
}
