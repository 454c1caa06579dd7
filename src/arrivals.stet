// Numbers the connections in the order that they're opened. The clock won't do, since it has ties.

pub type Arrival = distinct Int

pub shared port Arrivals = Counter { next }

pub type Counter { count: Int = 0 }

pub fn Counter.new() -> Counter { Counter {} }

fn Counter.next(edit self) -> Arrival {
  claim Int(result) == @count and @count > old @count

  @count += 1
  Arrival(@count)
}
