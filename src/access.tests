// Other modules' tests sign in with these.
pub fn peer(source: Source) -> Peer { Peer { source } }

pub fn curator() -> Curator { Curator { name: "ana" } }
