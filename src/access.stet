// Who is calling. Only this module can make a Curator or a Peer, so a function that takes one can't
// be reached without the right token.
import net
import server/auth
import server/auth_throttle
import server/config
import ./refusal { Refusal }
import ./vocabulary { BatchId, LocalId, Source }

pub type Tokens { curators: config.Tokens, peers: config.Tokens }

pub fn Tokens.from_settings() -> Tokens {
  curators = config.tokens_from_env("CURATOR_TOKENS")
  peers = config.tokens_from_env("PEER_TOKENS")
  if curators.overlaps(peers) {
    fail config.exit_error(2, "a token can't be in both CURATOR_TOKENS and PEER_TOKENS")
  }

  if peers.names().any(name => Source.of(name) is none) {
    fail config.exit_error(2, "a name in PEER_TOKENS must be 1 to 32 of a-z, 0-9 and -")
  }

  Tokens { curators, peers }
}

pub type Role = curator | peer
pub type Caller { pub readonly name: Text, pub readonly role: Role }

// Both lists are searched in one attempt, or a curator's token would count as a peer's wrong one.
pub fn Tokens.sign_in(self, socket: net.Conn, token: Str) -> Caller {
  origin = auth_throttle.from_conn(socket).unless_long_token_text(token)
  match auth_throttle.attempt(origin, () => @owner_of(token)) {
    :valid(caller) => caller
    :invalid => fail Refusal(:bad_token, "that token isn't known here")
    :try_later => fail Refusal(:unavailable, "too many wrong tokens, so try again later")
  }
}

fn Tokens.owner_of(self, token: Str) -> Caller? {
  if auth.verify_token_text(token, @peers) is some(it) {
    return Caller { name: it.subject, role: :peer }
  }

  Caller { name: (try auth.verify_token_text(token, @curators)).subject, role: :curator }
}

pub check Curator { pub name: Text }

pub fn Caller.as_curator(self) -> Curator {
  claim succeeds == (@role is :curator)

  if @role is not :curator { fail Refusal(:forbidden, "only a curator may do that") }
  Curator { name: @name }
}

pub check Peer { pub source: Source }

pub fn Caller.as_peer(self) -> Peer {
  claim succeeds == (@role is :peer)
  claim if succeeds { result.source == @name }

  if @role is not :peer { fail Refusal(:forbidden, "only a peer may do that") }
  Peer { source: Source.of(@name) else panic("the peers' names are checked at startup") }
}

// A peer names a batch only by its own id for it, so it can't name another source's.
pub fn Peer.batch_id(self, local: LocalId) -> BatchId {
  // allow(slow-guard): an id is under 100 bytes.
  "{@source}/{local}"
}
