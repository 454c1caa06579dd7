// Compares the station with a plain model of README.md's protocol, which shares no code with it.
// The model only speaks text, and counts its deadlines down in whole seconds.
import shared_state { Tx }
import ./air { Air, Timeout, Timeouts }
import ./arrivals { Arrival }
import ./protocol
import ./station { Session, Station }

const heartbeat_seconds = 5
const accept_seconds = 3
const release_seconds = 4

type Name = automation | spare | tape | north | south
type Setup = unwatched | automation_alone | with_standbys

// What `--playout` lists. The order is neither that of `Name` nor that of the alphabet.
fn systems_of(setup: Setup) -> List<Name> {
  match setup {
    :unwatched => []
    :automation_alone => [:automation]
    :with_standbys => [:automation, :tape, :spare]
  }
}

// What `--studio-timeout` lists, in seconds. These can be over, under or equal to the usual
// timeout.
type OwnSeconds = Int where 1 <= it <= 9
data OwnTimeouts { north: OwnSeconds?, south: OwnSeconds? }

table Verb  | word: Str {
  heartbeat | "HEARTBEAT"
  take_over | "TAKE"
  signoff   | "SIGNOFF"
  offer     | "OFFER"
  accept    | "ACCEPT"
  release   | "RELEASE"
  cancel    | "CANCEL"
}

data Model {
  systems: List<Name>,
  own_timeouts: OwnTimeouts,
  up_left: Map<Name, Int> = Map(),  // This has an entry for each system that's up.
  turn: Int = 0,
  live: Name = :automation,
  cause: Text = "start",
  is_dead_air: Bool,
  heartbeat_left: Int = 0,
  offer: Int = 0,  // This is 0 when there's no handover.
  offered_to: Name = :automation,
  is_accepted: Bool = false,
  offer_left: Int = 0,
  next_turn: Int = 1,
  unread: Map<Name, Text> = Map(),    // This has an entry for each source that's connected.
  opened_at: Map<Name, Int> = Map(),  // This says when each one's latest connection was opened.
}

fn Model.announce(edit self, line: Str) {
  for name in @unread.keys() { @unread.get_or_insert(name, "").add("{line}\n") }
}

fn Model.is_studio(self, name: Name) -> Bool { name != :automation and not @systems.has(name) }

fn Model.seconds_for(self, name: Name) -> Int {
  match name {
    :north => @own_timeouts.north else heartbeat_seconds
    :south => @own_timeouts.south else heartbeat_seconds
    else => heartbeat_seconds
  }
}

fn Model.go_down(edit self, name: Name) {
  if @up_left.swap_remove(name) is not none { @announce("DOWN {name.name}") }
}

fn Model.cancel(edit self, reason: Str) {
  if @offer != 0 { @announce("CANCELED {@offer} {reason}") }
  @offer = 0
}

fn Model.switch(edit self, turn: Int, to: Name, cause: Str) {
  @cancel("turn_ended")
  @turn = turn
  @next_turn = max(@next_turn, turn + 1)
  @live = to
  @cause = cause
  @is_dead_air = false
  @heartbeat_left = @seconds_for(to)
  @announce("LIVE {turn} {to.name} {cause}")
}

fn Model.standbys(self) -> List<Name> {
  @systems.filter(name => name != @live and @up_left.has(name))
}

fn Model.fall_back(edit self, cause: Str) {
  standbys = @standbys()
  @switch(@next_turn, standbys.first() else :automation, cause)
  if standbys.is_empty() and not @systems.is_empty() {
    @is_dead_air = true
    @announce("DEADAIR {@turn}")
  }
}

fn Model.tick(edit self) {
  @heartbeat_left -= 1
  @offer_left -= 1
  for name in copy @systems {
    left = @up_left.get(name) else continue
    if left == 1 { @go_down(name) } else { @up_left[name] = left - 1 }
  }

  is_watched = @is_studio(@live) or @systems.has(@live)
  if is_watched and not @is_dead_air and @heartbeat_left == 0 { @fall_back("silence") }
  if @offer_left == 0 {
    @cancel(if @is_accepted { "unreleased" } else { "unanswered" })
  }
}

fn Model.disconnect(edit self, name: Name) {
  @unread.swap_remove(name)
  @go_down(name)
  if @offered_to == name { @cancel("disconnected") }
}

// Returns false if the source stays on its current connection.
fn Model.connect(edit self, name: Name, opened_at: Int) -> Bool {
  if @unread.has(name) and @opened_at.get(name) is some(current) and opened_at < current {
    return false
  }

  @disconnect(name)
  @opened_at[name] = opened_at
  var text = "LIVE {@turn} {@live.name} {@cause}\n"
  if @is_dead_air { text.add("DEADAIR {@turn}\n") }
  if @offer != 0 { text.add("OFFERED {@offer} {@offered_to.name}\n") }
  if @offer != 0 and @is_accepted { text.add("ACCEPTED {@offer} {@offered_to.name}\n") }
  for system in @systems {
    text.add("{if @up_left.has(system) { "UP" } else { "DOWN" }} {system.name}\n")
  }

  @unread[name] = "{text}OK {name.name}\n"
  true
}

fn Model.allows(self, sender: Name, verb: Verb, turn: Int, to: Name) -> Bool {
  is_own_turn = turn == @turn and sender == @live
  is_offer = @offer != 0 and turn == @offer
  match verb {
    :heartbeat => is_own_turn or (turn == @turn and @systems.has(sender))
    :take_over => turn == @turn and not @is_studio(@live) and @is_studio(sender)
    :signoff => is_own_turn and (@is_studio(sender) or not @standbys().is_empty())
    :offer => is_own_turn and @offer == 0 and @is_studio(to) and to != sender and @unread.has(to)
    :accept => is_offer and sender == @offered_to and not @is_accepted
    :release => is_offer and sender == @live and @is_accepted
    :cancel => is_offer and (sender == @live or sender == @offered_to)
  }
}

fn Model.perform(edit self, sender: Name, verb: Verb, turn: Int, to: Name) {
  match verb {
    :heartbeat => {
      if sender == @live { @heartbeat_left = @seconds_for(sender) }
      if not @systems.has(sender) { return }
      if not @up_left.has(sender) { @announce("UP {sender.name}") }
      @up_left[sender] = heartbeat_seconds
      if @is_dead_air { @switch(@next_turn, sender, "recovered") }
    }
    :take_over => @switch(@next_turn, sender, "takeover")
    :signoff => @fall_back("signoff")
    :offer => {
      @offer = @next_turn
      @next_turn += 1
      @offered_to = to
      @is_accepted = false
      @offer_left = accept_seconds
      @announce("OFFERED {@offer} {to.name}")
    }
    :accept => {
      @is_accepted = true
      @offer_left = release_seconds
      @announce("ACCEPTED {turn} {sender.name}")
    }
    :release => {
      @offer = 0
      @switch(turn, @offered_to, "handover")
    }
    :cancel => @cancel(if sender == @live { "withdrawn" } else { "declined" })
  }
}

// The real station and the model, side by side.
type Pair {
  station: Station,
  model: Model,
  sessions: Map<Name, Session> = Map(),
  connection_count: Int = 0,
  held_up: List<Int> = [],  // These connections have been opened, and haven't sent a HELLO yet.
  now: MonotonicTime,
}

fn Pair.new(systems: [Name], own_timeouts: OwnTimeouts) -> Pair {
  now = MonotonicTime.distant_past()
  var studios = Map<Text, Timeout>()
  if own_timeouts.north is some(seconds) { studios["north"] = seconds * 1s }
  if own_timeouts.south is some(seconds) { studios["south"] = seconds * 1s }
  timeouts = Timeouts {
    heartbeat: heartbeat_seconds * 1s,
    accept: accept_seconds * 1s,
    release: release_seconds * 1s,
    studios: Frozen.of(studios),
  }

  first_air = Air(timeouts, systems.map(system => copy system.name), 0, now)
  Pair {
    station: Station(first_air),
    model: Model { systems, own_timeouts, is_dead_air: not systems.is_empty() },
    now,
  }
}

fn Pair.send_hello(edit self, name: Name, connection: Int) {
  var tx = Tx.for_test()
  outcome = @station.sign_in(edit tx, name.name, Arrival(connection))
  expect (outcome is not none) == @model.connect(name, connection)
  if outcome is some(session) { @sessions[name] = session }
}

// Opens two connections, and signs in on the second.
fn Pair.connect(edit self, name: Name) {
  @held_up.push(@connection_count)
  @send_hello(name, @connection_count + 1)
  @connection_count += 2
}

fn Pair.disconnect(edit self, name: Name) {
  var tx = Tx.for_test()
  @station.sign_out(edit tx, @sessions.swap_remove(name) else return)
  @model.disconnect(name)
}

// Like the real timer, this only calls `expire` when the air says that a deadline has come.
fn Pair.tick(edit self) {
  var tx = Tx.for_test()
  @now += 1s
  if @station.air.next_deadline() == @now { @station.expire(edit tx, @now) }
  @model.tick()
}

fn Pair.send(edit self, sender: Name, verb: Verb, turn: Int, to: Name) {
  var tx = Tx.for_test()
  session = copy (@sessions.get(sender) else return)
  line = "{verb.word} {turn} {if verb is :offer { to.name } else { "" }}"
  @station.answer(edit tx, session, protocol.parse_request(line), @now)
  if @model.allows(sender, verb, turn, to) {
    @model.perform(sender, verb, turn, to)
    @model.unread.get_or_insert(sender, "").add("OK\n")
  } else {
    // The model doesn't choose among the reasons. scenes/ has an example of each.
    reply = @station.take_outbox(session).text
    expect reply.starts_with("ERR ") and reply != "ERR bad_command\n" and reply.count("\n") == 1
  }
}

fn Pair.expect_same_output(edit self) {
  for name, session in @sessions {
    expect @station.take_outbox(session).text == @model.unread.get(name)
    @model.unread[name] = ""
  }
}

type Seconds = Int where 1 <= it <= 10
type Age = Int where 0 <= it <= 4

type Step =
  | connect(Name)
  | late_hello(name: Name, age: Age)
  | disconnect(Name)
  | wait(Seconds)
  | keep_up(senders: [Name; 3], seconds: Seconds)
  | any_command(sender: Name, verb: Verb, age: Age, to: Name)
  | proper_command(verb: Verb, studio: Name)
  | advance_handover(to: Name)  // Without this, few runs would get as far as a release.

// Sends a command from the source that should send it, with the number that it should have.
fn Pair.send_properly(edit self, verb: Verb, studio: Name) {
  match verb {
    :heartbeat | :signoff | :offer => @send(@model.live, verb, @model.turn, studio)
    :take_over => @send(studio, verb, @model.turn, studio)
    :accept => @send(@model.offered_to, verb, @model.offer, studio)
    :release => @send(@model.live, verb, @model.offer, studio)
    :cancel => @send(studio, verb, @model.offer, studio)
  }
}

// Sends each command that has a current number and still has to be refused.
fn Pair.send_near_misses(edit self) {
  for sender in Name.all {
    for verb in Verb.all {
      for turn in [@model.turn, @model.offer] {
        if not @model.allows(sender, verb, turn, :south) { @send(sender, verb, turn, :south) }
      }
    }
  }
}

test "every client hears just what the model says" (own_timeouts: OwnTimeouts, steps: List<Step>) {
  var pair = Pair(systems_of(each(Setup.all)), own_timeouts)
  for name in Name.all { pair.connect(name) }
  pair.expect_same_output()
  for step in steps {
    match step {
      :connect(name) => pair.connect(name)
      :late_hello(name, age) => if age < pair.held_up.size {
        connection = pair.held_up.remove(pair.held_up.size - 1 - age)
        pair.send_hello(name, connection)
      }
      :disconnect(name) => pair.disconnect(name)
      :wait(seconds) => for _ in 0..seconds { pair.tick() }
      :keep_up(senders, seconds) => for _ in 0..seconds {
        pair.tick()
        for sender in senders {
          pair.expect_same_output()
          pair.send(sender, :heartbeat, pair.model.turn, sender)
        }
      }
      :any_command(sender, verb, age, to) =>
        pair.send(sender, verb, max(pair.model.next_turn - age, 0), to)
      :proper_command(verb, studio) => pair.send_properly(verb, studio)
      :advance_handover(to) => {
        verb: Verb = if pair.model.offer == 0 {
          :offer
        } else if pair.model.is_accepted {
          :release
        } else {
          :accept
        }

        pair.send_properly(verb, to)
      }
    }

    pair.expect_same_output()
    pair.send_near_misses()
    pair.expect_same_output()
  }
}
