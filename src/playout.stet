// The playout systems that `--playout` lists, and which of them are up. Without that option there
// are none, and nothing is watched. A system's *rank* is its place in the list, and 0 is the best.
import ./air { Notice }

pub type Playout {
  pub readonly names: Frozen<List<Text>>,  // Each change to the station would copy a plain list.
  pub readonly heard_at: List<MonotonicTime?>,  // Each one's last heartbeat, or none if it's down.
}
  claim @heard_at.size == @names.size
  claim every method { @names == old @names }

// The claims' own term for the opposite of `is_watching`.
pub spec fn Playout.watches_nothing(self) -> Bool { @names.size == 0 }

pub spec fn Playout.is_up(self, rank: Int) -> Bool {
  0 <= rank < @heard_at.size and @heard_at[rank] is not none
}

pub spec fn Playout.is_all_down(self) -> Bool {
  every rank in 0..@heard_at.size { @heard_at[rank] is none }
}

pub spec fn Playout.was_heard_within(
  self,
  name: Str,
  timeout: Duration,
  now: MonotonicTime,
) -> Bool {
  any rank in 0..@names.size {
    @names[rank] == name and @is_up(rank) and not @is_late(rank, timeout, now)
  }
}

pub spec fn Playout.is_late(self, rank: Int, timeout: Duration, now: MonotonicTime) -> Bool {
  0 <= rank < @heard_at.size and @heard_at[rank] is some(time) and now - time >= timeout
}

pub spec fn Playout.is_any_late(self, timeout: Duration, now: MonotonicTime) -> Bool {
  any rank in 0..@names.size { @is_late(rank, timeout, now) }
}

// Whether that system is up, and isn't the one that's giving up the air.
spec fn Playout.can_step_in(self, rank: Int, leaving: Text?) -> Bool {
  0 <= rank < @names.size and @is_up(rank) and @names[rank] != leaving
}

pub spec fn Playout.has_standby(self, leaving: Text?) -> Bool {
  any rank in 0..@names.size { @can_step_in(rank, leaving) }
}

pub spec fn Playout.is_best_standby(self, name: Str, leaving: Text?) -> Bool {
  any rank in 0..@names.size {
    @names[rank] == name
      and @can_step_in(rank, leaving)
      and every better in 0..rank { not @can_step_in(better, leaving) }
  }
}

// Whether that source, if it's listed, was given that time, and the others were left alone.
pub spec fn records(before: Playout, after: Playout, name: Str, time: MonotonicTime?) -> Bool {
  rank = before.names.find(name) else return after == before
  after.heard_at == before.heard_at.with_item_at(rank, time)
}

// Whether just those whose heartbeats are late went down.
pub spec fn expires(
  before: Playout,
  after: Playout,
  timeout: Duration,
  now: MonotonicTime,
) -> Bool {
  after.heard_at.size == before.heard_at.size and every rank in 0..before.heard_at.size {
    after.heard_at[rank]
      == if before.is_late(rank, timeout, now) { none } else { before.heard_at[rank] }
  }
}

// A notice for each system that has come up or gone down, best first.
pub spec fn changes(before: Playout, after: Playout) -> [Notice] {
  first_changes(before, after, after.names.size)
}

spec fn first_changes(before: Playout, after: Playout, count: Int) -> [Notice] {
  claim if before.heard_at == after.heard_at { result.is_empty() }
  claim result.filter(notice => notice is :live(_, _, _)).is_empty()

  if not 0 < count <= after.names.size { return [] }
  rank = count - 1
  earlier = first_changes(before, after, rank)
  if after.is_up(rank) == before.is_up(rank) { return earlier }
  earlier + [if after.is_up(rank) { :up(after.names[rank]) } else { :down(after.names[rank]) }]
}

proof fn only_one_changes(before: Playout, after: Playout, rank: Int, count: Int) {
  require 0 <= rank < after.names.size and 0 <= count <= after.names.size
  require every other in 0..count { other == rank or after.is_up(other) == before.is_up(other) }
  claim first_changes(before, after, count)
    == if count <= rank or after.is_up(rank) == before.is_up(rank) {
      []
    } else {
      [if after.is_up(rank) { :up(after.names[rank]) } else { :down(after.names[rank]) }]
    }

  if count > 0 { only_one_changes(before, after, rank, count - 1) }
}

pub fn Playout.new(take names: List<Text>) -> Playout {
  claim result.names.value == names
  claim result.is_all_down()

  heard_at: List<MonotonicTime?> = List.filled(names.size, none)
  Playout { names: Frozen.of(names), heard_at }
}

// Whether `--playout` was given.
pub fn Playout.is_watching(self) -> Bool { not @names.is_empty() }

pub fn Playout.status(self) -> List<Notice> {
  claim result.size == @names.size
  claim every rank, name in @names {
    result[rank] == if @is_up(rank) { :up(name) } else { :down(name) }
  }

  List.filled_by(@names.size, rank => @notice(rank))
}

// The best system that's up, other than one that's giving up the air.
pub fn Playout.best_standby(self, leaving: Text?) -> Text? {
  claim if result is some(name) {
    @is_best_standby(name, leaving)
  } else {
    not @has_standby(leaving)
  }

  for rank, name in @names {
    if @heard_at[rank] is not none and name != leaving { return name }
  }

  none
}

// Records a heartbeat at that time, or with none, that the system is down. This ignores a source
// that isn't listed.
pub fn Playout.record(edit self, name: Str, time: MonotonicTime?) -> List<Notice> {
  claim records(old self, self, name, time)
  claim result == changes(old self, self)

  rank = @names.find(name) else return []
  was_down = @heard_at[rank] is none
  @heard_at[rank] = time
  proof only_one_changes(old self, self, rank, @names.size)
  if was_down == (time is none) { [] } else { [@notice(rank)] }
}

pub fn Playout.expire(edit self, timeout: Duration, now: MonotonicTime) -> List<Notice> {
  claim expires(old self, self, timeout, now)
  claim result == changes(old self, self)
  claim not @is_any_late(timeout, now)
  claim if not (old self).is_any_late(timeout, now) { self == old self and result.is_empty() }

  before = @heard_at
  @heard_at =
    before.map(heard => if heard is some(time) and now - time >= timeout { none } else { heard })
  var notices = List<Notice>()
  for rank, name in @names {
    invariant notices == first_changes(old self, self, rank)

    if @heard_at[rank] != before[rank] { notices.push(:down(name)) }
  }

  notices
}

// The last heartbeat of the system that will be the next to go down.
pub fn Playout.oldest_heartbeat(self) -> MonotonicTime? {
  claim every heard in @heard_at {
    if heard is some(time) { result is some(oldest) and oldest <= time }
  }

  claim result is none or @heard_at.has(result)

  @heard_at.filter_map(time => time).min()
}

fn Playout.notice(self, rank: Int) -> Notice {
  proved require 0 <= rank < @names.size

  if @heard_at[rank] is none { :down(@names[rank]) } else { :up(@names[rank]) }
}
