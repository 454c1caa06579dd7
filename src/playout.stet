// The playout systems that `--playout` lists. Without that option there are none, and nothing is
// watched.

pub type Playout {
  pub readonly names: List<Text>,  // The best comes first.
}

pub fn Playout.new(take names: List<Text>) -> Playout {
  claim result.names == names

  Playout { names }
}
