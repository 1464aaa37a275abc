// Other modules' tests sign in with these.
pub fn peer(name: Str) -> Peer {
  Caller { name, role: :peer }.as_peer() catch _ { panic("not a peer") }
}

pub fn curator() -> Curator { Curator { name: "ana" } }
