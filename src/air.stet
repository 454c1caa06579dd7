// Who is on air, and the rules for changing that. Nothing here waits or reads the clock.
//
// Each spell on air is a *turn*, with a number that's never used again. Every command names the
// turn that it's about, so one that arrives late can't act on a later turn.

pub type Source = automation | studio(Text)
pub type Turn = Int

pub type Command =
  | take_over(Turn)  // A studio ends automation's turn, and goes on air.
  | sign_off(Turn)   // The live studio gives the air back to automation.

// Why a source went on air.
pub type Cause = start | takeover | signoff

// What everyone is told.
pub type Notice = live(turn: Turn, source: Source, cause: Cause)

pub type Refusal = stale | not_yours | not_a_studio | studio_live

pub data Live { turn: Turn, source: Source, cause: Cause }

pub type Air { pub readonly live: Live, last_turn: Turn }

pub fn Air.new(first_turn: Turn) -> Air {
  Air { live: Live { turn: first_turn, source: :automation, cause: :start }, last_turn: first_turn }
}

// The notices that bring a newcomer up to date.
pub fn Air.status(self) -> List<Notice> { [:live(@live.turn, @live.source, @live.cause)] }

// Carries out a command, and returns what everyone has to be told.
pub fn Air.obey(edit self, sender: Source, command: Command) -> List<Notice> fails Refusal {
  match command {
    :take_over(turn) => {
      if turn != @live.turn { fail Refusal.stale }
      if sender is :automation { fail Refusal.not_a_studio }
      if @live.source is not :automation { fail Refusal.studio_live }
      @start_turn(sender, :takeover)
    }
    :sign_off(turn) => {
      @check_is_live(sender, turn)
      if sender is :automation { fail Refusal.not_a_studio }
      @start_turn(:automation, :signoff)
    }
  }
}

fn Air.check_is_live(self, sender: Source, turn: Turn) fails Refusal {
  if turn != @live.turn { fail Refusal.stale }
  if sender != @live.source { fail Refusal.not_yours }
}

fn Air.start_turn(edit self, source: Source, cause: Cause) -> List<Notice> {
  @last_turn += 1
  @live = Live { turn: @last_turn, source, cause }
  [:live(@last_turn, source, cause)]
}
