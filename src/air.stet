// Who is on air, and the rules for changing that. Nothing here waits or reads the clock.
//
// Each spell on air is a *turn*, with a number that's never used again. Every command names the
// turn that it's about, so one that arrives late can't act on a later turn. An offer reserves the
// number of the turn that it would start.
part air_rules

import ./playout { Playout }

pub const automation = "automation"

pub type Source = Text  // Its name in TOKENS.
pub type Turn = Int
pub type Timeout = Duration where it > 0s, "has to be more than zero"

pub data Timeouts {
  heartbeat: Timeout,  // How long a source may go without a heartbeat.
  accept: Timeout,     // How long an offer may wait to be accepted.
  release: Timeout,    // How long an accepted offer may wait to be released.
  // What these studios have in place of `heartbeat`. Each change would copy a plain map.
  studios: Frozen<Map<Source, Timeout>> = Frozen.of(Map()),
}

fn Timeouts.heartbeat_for(self, source: Str) -> Timeout { @studios.get(source) else @heartbeat }

// The longest that any source may go without a heartbeat.
pub fn Timeouts.longest_heartbeat(self) -> Duration {
  claim result >= @heartbeat and every _, own in @studios { result >= own }
  claim result == @heartbeat or any _, own in @studios { result == own }

  var longest = @heartbeat
  for _, own in @studios { longest = max(longest, own) }
  longest
}

pub type Command =
  | heartbeat(Turn)                // The live source, or a playout system, is still there.
  | take_over(Turn)                // A studio ends a playout system's turn, and goes on air.
  | sign_off(Turn)                 // The live source gives the air to a playout system.
  | offer(turn: Turn, to: Source)  // The live source offers to end its turn.
  | accept(Turn)                   // The studio agrees to the turn that it was offered.
  | release(Turn)                  // The live source lets the accepted turn start.
  | cancel(Turn)                   // Either side calls the handover off.

// Why a source went on air.
pub type Cause = start | takeover | handover | signoff | silence | recovered

// Why a handover was canceled.
pub type CancelReason = unanswered | unreleased | withdrawn | declined | disconnected | turn_ended

// What everyone is told.
pub type Notice =
  | live(turn: Turn, source: Source, cause: Cause)
  | offered(turn: Turn, to: Source)
  | accepted(turn: Turn, to: Source)
  | canceled(turn: Turn, reason: CancelReason)
  | up(Source)
  | down(Source)
  | dead_air(Turn)

pub type Refusal =
  | stale
  | not_yours
  | not_a_studio
  | studio_live
  | already_live
  | not_connected
  | busy
  | already_accepted
  | not_accepted
  | no_standby

// `heard_at` is the time of the turn's last heartbeat, or else of its start. A turn is dead air if
// automation was given it only because no playout system was up.
pub data Live {
  turn: Turn,
  source: Source,
  cause: Cause,
  heard_at: MonotonicTime,
  is_dead_air: Bool = false,
}

// `since` is when it was accepted, or else offered.
pub data Handover { turn: Turn, to: Source, is_accepted: Bool, since: MonotonicTime }

pub type Air {
  timeouts: Timeouts,
  pub readonly playout: Playout,
  pub readonly live: Live,
  pub readonly handover: Handover? = none,
  last_turn: Turn,
  pub readonly history: ProofOnly<List<Notice>> = proof_only([]),  // Every notice so far.
}
  claim @live.turn <= @last_turn
  claim if @handover is some(handover) {
    @live.turn < handover.turn <= @last_turn
      and @is_studio(handover.to)
      and handover.to != @live.source
  }
  claim @playout.watches_nothing() or @playout.names.has(automation)
  // Only a studio has a timeout of its own.
  claim every name: Text {
    if @timeouts.studios.has(name) { @is_studio(name) }
  }
  // There's no alarm while a studio is live, or while any playout system is up.
  claim if @live.is_dead_air {
    @live.source == automation and @playout.names.has(automation) and @playout.is_all_down()
  }
  // A turn that has ended, or whose offer was canceled, never comes back.
  claim every method { @last_turn >= old @last_turn }
  claim every method {
    every turn: Turn {
      if (old self).is_over(turn) { @is_over(turn) }
    }
  }
  // A turn's number always means the same source, and the alarm only changes with the turn.
  claim every method {
    if @live.turn == old @live.turn {
      @live.source == old @live.source and @live.is_dead_air == old @live.is_dead_air
    }
  }
  claim every method {
    identical(@timeouts, old @timeouts) and @playout.names == old @playout.names
  }
  // Every change goes into the history, which the station has to pass on to everyone.
  claim every pub method {
    any reason: CancelReason { @history == old @history + news(old self, self, reason) }
  }

pub spec fn Air.is_over(self, turn: Turn) -> Bool {
  turn <= @last_turn and turn != @live.turn and @handover?.turn != turn
}

// The deadlines as README.md gives them. The code has its own conditions for them, such as
// `is_silent`, so a slip in one of those fails a proof.
pub spec fn Air.is_heartbeat_late(self, now: MonotonicTime) -> Bool {
  is_exempt = if @playout.watches_nothing() {
    @live.source == "automation"
  } else {
    @live.is_dead_air
  }

  not is_exempt and now - @live.heard_at >= @silence_allowed(@live.source)
}

spec fn Air.silence_allowed(self, source: Str) -> Duration {
  if @is_studio(source) and @timeouts.studios.get(source) is some(own) { return own }
  @timeouts.heartbeat
}

pub spec fn Air.is_handover_late(self, now: MonotonicTime) -> Bool {
  handover = @handover else return false
  now - handover.since >= if handover.is_accepted { @timeouts.release } else { @timeouts.accept }
}

spec fn Air.lapse_reason(self, now: MonotonicTime) -> CancelReason {
  if @is_heartbeat_late(now) { return :turn_ended }
  if @handover is some(handover) and handover.is_accepted { :unreleased } else { :unanswered }
}

spec fn Air.cancel_reason(self, sender: Str, command: Command) -> CancelReason {
  if command is not :cancel(_) { return :turn_ended }
  if sender == @live.source { :withdrawn } else { :declined }
}

// Whether a command is in order, by README.md's table.
pub spec fn Air.allows(self, sender: Str, command: Command) -> Bool {
  is_live = sender == @live.source
  is_offered = @handover?.to == sender
  is_accepted = @handover?.is_accepted == true
  match command {
    :heartbeat(turn) => turn == @live.turn and (is_live or @playout.names.has(sender))
    :take_over(turn) => turn == @live.turn and @is_studio(sender) and not @is_studio(@live.source)
    :sign_off(turn) =>
      turn == @live.turn and is_live and (@is_studio(sender) or @playout.has_standby(sender))
    :offer(turn, to) =>
      turn == @live.turn and is_live and @is_studio(to) and to != sender and @handover is none
    :accept(turn) => turn == @handover?.turn and is_offered and not is_accepted
    :release(turn) => turn == @handover?.turn and is_live and is_accepted
    :cancel(turn) => turn == @handover?.turn and (is_live or is_offered)
  }
}

// Whether the air changed just as that command from that sender should change it.
pub spec fn carries_out(
  before: Air,
  after: Air,
  sender: Str,
  command: Command,
  now: MonotonicTime,
) -> Bool {
  is_playout_right = if command is :heartbeat(_) {
    playout.records(before.playout, after.playout, sender, now)
  } else {
    after.playout == before.playout
  }

  is_playout_right and match command {
    :heartbeat(_) if before.live.is_dead_air => after.has_just_switched(sender, :recovered, now)
    :heartbeat(_) if sender != before.live.source =>
      after.live == before.live and after.handover == before.handover
    :heartbeat(_) =>
      after.live == Live { ..before.live, heard_at: now } and after.handover == before.handover
    :take_over(_) => after.has_just_switched(sender, :takeover, now)
    :sign_off(_) => after.has_just_fallen_back(sender, :signoff, now)
    :offer(_, to) => after.live == before.live
      and after.handover == Handover { turn: after.last_turn, to, is_accepted: false, since: now }
    :accept(turn) => after.live == before.live
      and after.handover == Handover { turn, to: sender, is_accepted: true, since: now }
    :release(turn) => before.handover is some(handover)
      and after.has_just_switched(handover.to, :handover, now)
      and after.live.turn == turn
    :cancel(_) => after.live == before.live and after.handover is none
  }
}

spec fn Air.has_just_switched(self, source: Str, cause: Cause, now: MonotonicTime) -> Bool {
  @live == Live { turn: @live.turn, source, cause, heard_at: now } and @handover is none
}

// The best system that's up and isn't leaving went on air. If there's none, automation did.
pub spec fn Air.has_just_fallen_back(
  self,
  leaving: Source?,
  cause: Cause,
  now: MonotonicTime,
) -> Bool {
  if not @playout.has_standby(leaving) {
    is_dead_air = not @playout.watches_nothing()
    return @handover is none
      and @live == Live { turn: @live.turn, source: automation, cause, heard_at: now, is_dead_air }
  }

  @playout.is_best_standby(@live.source, leaving) and @has_just_switched(@live.source, cause, now)
}

// Whether that command starts a turn that no offer had reserved a number for.
spec fn Air.needs_new_number(self, command: Command) -> Bool {
  command is :take_over(_) | :sign_off(_) or (command is :heartbeat(_) and @live.is_dead_air)
}

// All that there is to tell of one step. `reason` is why a handover ended, if one did.
spec fn news(before: Air, after: Air, reason: CancelReason) -> [Notice] {
  playout.changes(before.playout, after.playout) + turn_news(before, after, reason)
}

// In order: a handover that ended without a switch, a switch and any alarm, and a handover that
// began or was accepted.
spec fn turn_news(before: Air, after: Air, reason: CancelReason) -> [Notice] {
  var notices: List<Notice> = []
  if before.handover is some(handover) and after.is_over(handover.turn) {
    notices.push(:canceled(handover.turn, reason))
  }

  if after.live.turn != before.live.turn {
    notices.push(:live(after.live.turn, after.live.source, after.live.cause))
    if after.live.is_dead_air { notices.push(:dead_air(after.live.turn)) }
  }

  if after.handover is some(handover) and after.handover != before.handover {
    notices.push(
      if handover.is_accepted {
        :accepted(handover.turn, handover.to)
      } else {
        :offered(handover.turn, handover.to)
      }
    )
  }

  notices
}

// The live source, any alarm, and then the steps that any handover has had.
spec fn Air.turn_status(self) -> [Notice] {
  var live: List<Notice> = [:live(@live.turn, @live.source, @live.cause)]
  if @live.is_dead_air { live.push(:dead_air(@live.turn)) }
  match @handover {
    none => live
    some(Handover { turn, to, is_accepted: false, .. }) => live + [:offered(turn, to)]
    some(Handover { turn, to, .. }) => live + [:offered(turn, to), :accepted(turn, to)]
  }
}

pub fn Air.new(
  timeouts: Timeouts,
  playout_names: [Text],
  first_turn: Turn,
  now: MonotonicTime,
) -> Air {
  proved require playout_names.is_empty() or playout_names.has(automation)
  proved require every name: Text {
    if timeouts.studios.has(name) { name != automation and not playout_names.has(name) }
  }

  claim result.live.source == automation and result.live.turn == first_turn
  claim result.handover is none and result.timeouts == timeouts
  claim result.playout.names.value == playout_names
  claim result.live.is_dead_air == (playout_names.size > 0)
  claim result.playout.is_all_down()

  systems = Playout(playout_names)
  is_dead_air = systems.is_watching()
  live = Live { turn: first_turn, source: automation, cause: :start, heard_at: now, is_dead_air }
  Air { timeouts, playout: systems, live, last_turn: first_turn }
}

pub fn Air.is_studio(self, source: Str) -> Bool {
  claim result == (source != "automation" and not @playout.names.has(source))

  source != automation and not @playout.names.has(source)
}

// The notices that bring a newcomer up to date.
pub fn Air.status(self) -> List<Notice> {
  claim result == @turn_status() + @playout.status()

  var notices: List<Notice> = [:live(@live.turn, @live.source, @live.cause)]
  if @live.is_dead_air { notices.push(:dead_air(@live.turn)) }
  if @handover is some(handover) {
    notices.push(:offered(handover.turn, handover.to))
    if handover.is_accepted { notices.push(:accepted(handover.turn, handover.to)) }
  }

  notices + @playout.status()
}

// When `expire` will next have something to do, unless a command comes first.
pub fn Air.next_deadline(self) -> MonotonicTime? {
  // A timer that sleeps until then never oversleeps.
  claim every now: MonotonicTime {
    if @is_overdue(now) { result is some(time) and time <= now }
  }

  // Nor does it wake to find nothing to do, and spin. A deadline that's too far off for the clock
  // is cut short at its very end, 18,000 years away.
  claim every now: MonotonicTime {
    if result is some(time) and time <= now < MonotonicTime.distant_future() { @is_overdue(now) }
  }

  lapses_at = @handover.map(handover => handover.since + @time_allowed(handover))
  down_at = @playout.oldest_heartbeat().map(time => time + @timeouts.heartbeat)
  deadline = earlier(lapses_at, down_at)
  if not @can_time_out() { return deadline }
  earlier(deadline, @live.heard_at + @timeouts.heartbeat_for(@live.source))
}

// Giving a studio its own timeout, or changing it, moves no deadline unless that studio is live.
pub proof fn own_timeout_affects_no_other(
  before: Air,
  after: Air,
  studio: Text,
  now: MonotonicTime,
) {
  require after.live == before.live and after.live.source != studio
  require after.handover == before.handover and after.playout == before.playout
  require after.timeouts == Timeouts { ..before.timeouts, studios: after.timeouts.studios }
  require every other: Text {
    other == studio or after.timeouts.studios.get(other) == before.timeouts.studios.get(other)
  }

  claim after.is_heartbeat_late(now) == before.is_heartbeat_late(now)
  claim after.is_overdue(now) == before.is_overdue(now)
}

fn earlier(first: MonotonicTime?, second: MonotonicTime?) -> MonotonicTime? {
  min(first else return second, second else return first)
}

pub fn Air.is_overdue(self, now: MonotonicTime) -> Bool {
  claim result
    == (@is_heartbeat_late(now)
      or @is_handover_late(now)
      or @playout.is_any_late(@timeouts.heartbeat, now))

  // So `obey`, which requires that nothing is overdue, never hears a studio that went silent.
  claim if @has_silent_studio_live(now) { result }

  if @playout.oldest_heartbeat() is some(time) and now - time >= @timeouts.heartbeat { return true }
  @is_silent(now) or @has_lapsed(now)
}

// Applies the deadlines that have passed, and returns what everyone has to be told.
pub fn Air.expire(edit self, now: MonotonicTime) -> List<Notice> {
  // Silence causes a fallback and cancels any handover. No other deadline changes who is live.
  // Otherwise a handover lapses when its time is up, and not before.
  claim if (old self).is_heartbeat_late(now) {
    @has_just_fallen_back(none, :silence, now) and @live.turn > old @last_turn
  } else {
    @live == old @live
      and @handover == if (old self).is_handover_late(now) { none } else { old @handover }
  }

  claim playout.expires(old @playout, @playout, @timeouts.heartbeat, now)
  claim not @is_overdue(now)
  claim if not (old self).is_overdue(now) { self == old self }
  claim result == news(old self, self, (old self).lapse_reason(now))
  claim @history == old @history + result

  // A listed studio is on air, with no alarm, for just as long as its own timeout isn't up.
  claim if @timeouts.studios.get(old @live.source) is some(own) {
    is_kept = @live.source == old @live.source and not @live.is_dead_air
    is_kept == (now - old @live.heard_at < own)
  }

  // With `--playout`, whoever is left on air was heard from or started within its timeout, or else
  // there's an alarm. And the air doesn't fall to a system that's silent while another isn't.
  claim @playout.watches_nothing()
    or @live.is_dead_air
    or now - @live.heard_at < @silence_allowed(@live.source)
  claim if @live.turn != old @live.turn and not @playout.is_all_down() {
    @playout.was_heard_within(@live.source, @timeouts.heartbeat, now)
  }

  downs = @playout.expire(@timeouts.heartbeat, now)
  @history = proof_only(@history + downs)
  downs + @expire_turn(now)
}

fn Air.expire_turn(edit self, now: MonotonicTime) -> List<Notice> {
  claim if (old self).is_heartbeat_late(now) {
    @has_just_fallen_back(none, :silence, now) and @live.turn > old @last_turn
  } else {
    @live == old @live
      and @handover == if (old self).is_handover_late(now) { none } else { old @handover }
  }

  claim @playout == old @playout
  claim result == turn_news(old self, self, (old self).lapse_reason(now))
  claim @history == old @history + result

  // A live system that's silent is down by now, so it can't follow itself as a standby.
  if @is_silent(now) {
    return @fall_back(@playout.best_standby(none), :silence, now)
  }

  if not @has_lapsed(now) { return [] }
  @cancel_handover(if @handover?.is_accepted == true { :unreleased } else { :unanswered })
}

// Carries out a command, and returns what everyone has to be told.
pub fn Air.obey(edit self, sender: Str, command: Command, now: MonotonicTime) -> List<Notice>
    fails Refusal {
  // `expire` has to come first, or a late message could slip in ahead of the timer.
  proved require not @is_overdue(now)

  // The full statement: when a command works, what it changes, and what it reports.
  claim succeeds == (old self).allows(sender, command)
  claim if succeeds { carries_out(old self, self, sender, command, now) }
  claim if succeeds and (old self).needs_new_number(command) { @live.turn > old @last_turn }
  claim if fails { self == old self }
  claim if succeeds {
    result == news(old self, self, (old self).cancel_reason(sender, command))
      and @history == old @history + result
  }

  // The rest restate rules of NOTES.md, as air_rules.stet words them.
  claim keeps_studio_on_air(old self, self, sender)
  claim keeps_standby_out(old self, self, sender)
  claim changes_live_by_right(old self, self, sender, command, now)
  claim advances_handover_by_right(old self, self, sender, command)
  claim starts_turn_afresh(old self, self, now)
  claim avoids_silent_system(old self, self, now)
  claim if (old self).is_about_past_turn(command) { fails }

  match command {
    :heartbeat(turn) => @heartbeat(sender, turn, now)
    :take_over(turn) => @take_over(sender, turn, now)
    :sign_off(turn) => @sign_off(sender, turn, now)
    :offer(turn, to) => @offer(sender, turn, to, now)
    :accept(turn) => @accept(sender, turn, now)
    :release(turn) => @release(sender, turn, now)
    :cancel(turn) => @cancel(sender, turn)
  }
}

fn Air.heartbeat(edit self, sender: Str, turn: Turn, now: MonotonicTime) -> List<Notice>
    fails Refusal {
  if turn != @live.turn { fail Refusal.stale }
  if sender != @live.source and not @playout.names.has(sender) { fail Refusal.not_yours }
  if @live.is_dead_air { return @recover(sender, now) }
  if sender == @live.source { @live.heard_at = now }
  @record_playout(sender, now)
}

fn Air.take_over(edit self, sender: Str, turn: Turn, now: MonotonicTime) -> List<Notice>
    fails Refusal {
  if turn != @live.turn { fail Refusal.stale }
  if not @is_studio(sender) { fail Refusal.not_a_studio }
  if @is_studio(@live.source) { fail Refusal.studio_live }
  @cut_to(sender, :takeover, now)
}

fn Air.sign_off(edit self, sender: Str, turn: Turn, now: MonotonicTime) -> List<Notice>
    fails Refusal {
  @check_is_live(sender, turn)
  standby = @playout.best_standby(sender)
  if standby is none and not @is_studio(sender) {
    fail if @playout.is_watching() { Refusal.no_standby } else { Refusal.not_a_studio }
  }

  @fall_back(standby, :signoff, now)
}

fn Air.offer(edit self, sender: Str, turn: Turn, to: Str, now: MonotonicTime) -> List<Notice>
    fails Refusal {
  @check_is_live(sender, turn)
  if not @is_studio(to) { fail Refusal.not_a_studio }
  if to == sender { fail Refusal.already_live }
  if @handover is not none { fail Refusal.busy }
  @last_turn += 1
  @handover = Handover { turn: @last_turn, to, is_accepted: false, since: now }
  @report(:offered(@last_turn, to))
}

fn Air.accept(edit self, sender: Str, turn: Turn, now: MonotonicTime) -> List<Notice>
    fails Refusal {
  handover = @handover_for(turn)
  if sender != handover.to { fail Refusal.not_yours }
  if handover.is_accepted { fail Refusal.already_accepted }
  @handover = Handover { ..handover, is_accepted: true, since: now }
  @report(:accepted(turn, sender))
}

fn Air.release(edit self, sender: Str, turn: Turn, now: MonotonicTime) -> List<Notice>
    fails Refusal {
  handover = @handover_for(turn)
  if sender != @live.source { fail Refusal.not_yours }
  if not handover.is_accepted { fail Refusal.not_accepted }
  @handover = none
  @live = Live { turn, source: handover.to, cause: :handover, heard_at: now }
  @report(:live(turn, handover.to, :handover))
}

fn Air.cancel(edit self, sender: Str, turn: Turn) -> List<Notice> fails Refusal {
  handover = @handover_for(turn)
  if sender != @live.source and sender != handover.to { fail Refusal.not_yours }
  @cancel_handover(if sender == handover.to { :declined } else { :withdrawn })
}

// Cancels any handover to a source whose connection has ended, since it may no longer be ready.
// A playout system goes down. The live source stays on air, and can reconnect before its heartbeat
// is due.
pub fn Air.disconnect(edit self, source: Str) -> List<Notice> {
  claim @live == old @live
  claim @handover == if (old @handover)?.to == source { none } else { old @handover }
  claim playout.records(old @playout, @playout, source, none)
  claim result == news(old self, self, :disconnected)
  claim @history == old @history + result

  downs = @record_playout(source, none)
  if @handover?.to == source { downs + @cancel_handover(:disconnected) } else { downs }
}

fn Air.record_playout(edit self, source: Str, heard_at: MonotonicTime?) -> List<Notice> {
  proved require heard_at is none or not @live.is_dead_air

  notices = @playout.record(source, heard_at)
  @history = proof_only(@history + notices)
  notices
}

// Dead air and unwatched automation are last resorts, so neither is taken off for silence.
fn Air.can_time_out(self) -> Bool {
  if @playout.is_watching() { not @live.is_dead_air } else { @is_studio(@live.source) }
}

fn Air.is_silent(self, now: MonotonicTime) -> Bool {
  @can_time_out() and now - @live.heard_at >= @timeouts.heartbeat_for(@live.source)
}

fn Air.has_lapsed(self, now: MonotonicTime) -> Bool {
  @handover is some(handover) and now - handover.since >= @time_allowed(handover)
}

fn Air.time_allowed(self, handover: Handover) -> Duration {
  if handover.is_accepted { @timeouts.release } else { @timeouts.accept }
}

fn Air.check_is_live(self, sender: Str, turn: Turn) fails Refusal {
  if turn != @live.turn { fail Refusal.stale }
  if sender != @live.source { fail Refusal.not_yours }
}

fn Air.handover_for(self, turn: Turn) -> Handover fails Refusal {
  if @handover is some(handover) and handover.turn == turn { handover } else { fail Refusal.stale }
}

fn Air.fall_back(edit self, standby: Source?, cause: Cause, now: MonotonicTime) -> List<Notice> {
  proved require standby is not none or @playout.is_all_down()

  if standby is some(name) { return @cut_to(name, cause, now) }
  @cut_to(automation, cause, now, is_dead_air: @playout.is_watching())
}

// Puts the first system to come up during dead air on air.
fn Air.recover(edit self, system: Str, now: MonotonicTime) -> List<Notice> {
  @live.is_dead_air = false  // This comes first, since nothing may be up during an alarm.
  ups = @record_playout(system, now)
  ups + @cut_to(system, :recovered, now)
}

// Puts a source on air without a handover, and cancels any that's unfinished.
fn Air.cut_to(
  edit self,
  source: Str,
  cause: Cause,
  now: MonotonicTime,
  is_dead_air: Bool = false,
) -> List<Notice> {
  proved require if is_dead_air {
    source == automation and @playout.names.has(automation) and @playout.is_all_down()
  }

  claim @live == Live { turn: @last_turn, source, cause, heard_at: now, is_dead_air }
  claim @handover is none and @last_turn > old @last_turn and @playout == old @playout
  claim result == turn_news(old self, self, :turn_ended) and @history == old @history + result

  var notices = @cancel_handover(:turn_ended)
  @last_turn += 1
  @live = Live { turn: @last_turn, source, cause, heard_at: now, is_dead_air }
  notices.append(@report(:live(@last_turn, source, cause)))
  if is_dead_air { notices.append(@report(:dead_air(@last_turn))) }
  notices
}

fn Air.cancel_handover(edit self, reason: CancelReason) -> List<Notice> {
  handover = @handover.take() else return []
  @report(:canceled(handover.turn, reason))
}

fn Air.report(edit self, notice: Notice) -> List<Notice> {
  @history = proof_only(@history + [notice])
  [notice]
}
