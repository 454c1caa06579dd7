// Rules of NOTES.md, restated for the claims of air.stet. They're worded apart from the full
// statements there, such as `carries_out`, to catch a slip that's in both those and the code.
part of air

// Rule 1: every step claims to report its `news` or `turn_news`, so it reports each switch once.
pub proof fn news_reports_switch(before: Air, after: Air, reason: CancelReason) {
  claim reports_switch(news(before, after, reason), before.live, after.live)
  claim reports_switch(turn_news(before, after, reason), before.live, after.live)
}

// The notices name the new live source if there was a switch, and name none if there wasn't.
spec fn reports_switch(notices: [Notice], before: Live, after: Live) -> Bool {
  switches = notices.filter(notice => notice is :live(_, _, _))
  if after.turn == before.turn { return switches.is_empty() }
  switches.size == 1 and switches[0] == :live(after.turn, after.source, after.cause)
}

// Rule 2: a studio loses the air only by its own command.
spec fn keeps_studio_on_air(before: Air, after: Air, sender: Str) -> Bool {
  not before.is_studio(before.live.source)
    or sender == before.live.source
    or after.live == before.live
}

// Rule 2: no playout system takes the air from another source, or extends its turn, except in dead
// air.
spec fn keeps_standby_out(before: Air, after: Air, sender: Str) -> Bool {
  is_standby = not before.is_studio(sender) and sender != before.live.source
  not is_standby or before.live.is_dead_air or after.live == before.live
}

// Rules 2 and 3: these are the only commands that change who is live, or put off the fallback.
spec fn changes_live_by_right(
  before: Air,
  after: Air,
  sender: Str,
  command: Command,
  now: MonotonicTime,
) -> Bool {
  if after.live == before.live { return true }
  is_from_live = sender == before.live.source
  match command {
    :heartbeat(_) if before.live.is_dead_air =>
      not before.is_studio(sender) and after.live.source == sender
    :heartbeat(_) => is_from_live and after.live == Live { ..before.live, heard_at: now }
    :take_over(turn) => turn == before.live.turn
      and not before.is_studio(before.live.source)
      and after.live.source == sender
    :sign_off(_) => is_from_live and not after.is_studio(after.live.source)
    :release(turn) => is_from_live
      and before.handover is some(handover)
      and handover.is_accepted
      and handover.turn == turn
      and after.live.source == handover.to
    :offer(_, _) | :accept(_) | :cancel(_) => false
  }
}

// Rule 2: only the live source makes an offer, and only its studio accepts it.
spec fn advances_handover_by_right(before: Air, after: Air, sender: Str, command: Command) -> Bool {
  handover = after.handover else return true
  if after.handover == before.handover { return true }
  if not handover.is_accepted {
    return sender == after.live.source and command == :offer(after.live.turn, handover.to)
  }

  sender == handover.to
    and command == :accept(handover.turn)
    and before.handover is some(offer)
    and offer.turn == handover.turn
    and offer.to == sender
}

// Rules 4 and 5: a new turn has no handover left from the last one, and has its whole timeout.
spec fn starts_turn_afresh(before: Air, after: Air, now: MonotonicTime) -> Bool {
  after.live.turn == before.live.turn or (after.handover is none and after.live.heard_at == now)
}

// Rule 6: while any system is up, the air doesn't go to one that's silent.
spec fn avoids_silent_system(before: Air, after: Air, now: MonotonicTime) -> Bool {
  goes_to_system = after.live.turn != before.live.turn and not after.is_studio(after.live.source)
  not goes_to_system
    or after.playout.is_all_down()
    or after.playout.was_heard_within(after.live.source, after.timeouts.heartbeat, now)
}

// Rule 7: such a command has to be refused.
spec fn Air.is_about_past_turn(self, command: Command) -> Bool {
  match command {
    :heartbeat(turn) | :take_over(turn) | :sign_off(turn) | :offer(turn, _) => @is_over(turn)
    :accept(turn) | :release(turn) | :cancel(turn) => @is_over(turn)
  }
}

// Rule 7: no command may be heard while this is so, or a late one could keep that studio on air.
spec fn Air.has_silent_studio_live(self, now: MonotonicTime) -> Bool {
  @is_studio(@live.source) and now - @live.heard_at >= @silence_allowed(@live.source)
}
