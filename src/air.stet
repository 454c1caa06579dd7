// Who is on air, and the rules for changing that. Nothing here waits or reads the clock.
//
// Each spell on air is a *turn*, with a number that's never used again. Every command names the
// turn that it's about, so one that arrives late can't act on a later turn.

pub type Source = automation | studio(Text)
pub type Turn = Int
pub type Timeout = Duration where it > 0s, "has to be more than zero"

pub data Timeouts {
  heartbeat: Timeout,  // How long the live studio may go without a heartbeat.
}

pub type Command =
  | heartbeat(Turn)  // The live source is still there.
  | take_over(Turn)  // A studio ends automation's turn, and goes on air.
  | sign_off(Turn)   // The live studio gives the air back to automation.

// Why a source went on air.
pub type Cause = start | takeover | signoff | silence

// What everyone is told.
pub type Notice = live(turn: Turn, source: Source, cause: Cause)

pub type Refusal = stale | not_yours | not_a_studio | studio_live

// `heard_at` is the time of the turn's last heartbeat, or else of its start.
pub data Live { turn: Turn, source: Source, cause: Cause, heard_at: MonotonicTime }

pub type Air { timeouts: Timeouts, pub readonly live: Live, last_turn: Turn }

pub fn Air.new(timeouts: Timeouts, first_turn: Turn, now: MonotonicTime) -> Air {
  live = Live { turn: first_turn, source: :automation, cause: :start, heard_at: now }
  Air { timeouts, live, last_turn: first_turn }
}

// The notices that bring a newcomer up to date.
pub fn Air.status(self) -> List<Notice> { [:live(@live.turn, @live.source, @live.cause)] }

// When `expire` will next have something to do, unless a command comes first.
pub fn Air.next_deadline(self) -> MonotonicTime? {
  if @live.source is :automation { none } else { @live.heard_at + @timeouts.heartbeat }
}

// Applies the deadlines that have passed, and returns what everyone has to be told.
pub fn Air.expire(edit self, now: MonotonicTime) -> List<Notice> {
  if @is_silent(now) { @start_turn(:automation, :silence, now) } else { [] }
}

// Carries out a command, and returns what everyone has to be told.
pub fn Air.obey(edit self, sender: Source, command: Command, now: MonotonicTime) -> List<Notice>
    fails Refusal {
  // `expire` has to come first, or a late message could slip in ahead of the timer.
  proved require not @is_silent(now)

  match command {
    :heartbeat(turn) => {
      @check_is_live(sender, turn)
      @live.heard_at = now
      []
    }
    :take_over(turn) => {
      if turn != @live.turn { fail Refusal.stale }
      if sender is :automation { fail Refusal.not_a_studio }
      if @live.source is not :automation { fail Refusal.studio_live }
      @start_turn(sender, :takeover, now)
    }
    :sign_off(turn) => {
      @check_is_live(sender, turn)
      if sender is :automation { fail Refusal.not_a_studio }
      @start_turn(:automation, :signoff, now)
    }
  }
}

// Automation is the last resort, so it's never taken off for silence.
pub fn Air.is_silent(self, now: MonotonicTime) -> Bool {
  @live.source is :studio(_) and now - @live.heard_at >= @timeouts.heartbeat
}

fn Air.check_is_live(self, sender: Source, turn: Turn) fails Refusal {
  if turn != @live.turn { fail Refusal.stale }
  if sender != @live.source { fail Refusal.not_yours }
}

fn Air.start_turn(edit self, source: Source, cause: Cause, now: MonotonicTime) -> List<Notice> {
  @last_turn += 1
  @live = Live { turn: @last_turn, source, cause, heard_at: now }
  [:live(@last_turn, source, cause)]
}
