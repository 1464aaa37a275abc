// Handles one connection. A write gets its reply only once it's on disk, and a read sees only
// what's on disk.
import cores
import error
import json { Json }
import net
import tasks
import server/listener
import server/rules
import server/saved_state
import server/slots
import ./access { Caller, Curator, Peer }
import ./catalog
import ./confirmations
import ./intake
import ./locks
import ./news
import ./protocol
import ./queries
import ./rankings
import ./reasons
import ./refusal { Refusal }
import ./rulings
import ./state { database, State }
import ./vocabulary { BatchNumber }
import ./withdrawals

const max_hello_bytes = 1_024

// The largest request fits, even with all of its accents escaped.
const max_line_bytes = 8 << 20

pub const options: listener.Options = listener.Options {
  idle_timeout: 5m,
  request_read_timeout: 2m,
  shutdown_timeout: 10s,
  files_per_connection: 0,
  memory_per_connection: 1 << 20,
  // One ranking may turn every verdict, and the curator must be able to make it all the same.
  limits: tasks.Limits { cpu: :per_slice(2m) },
}

data Welcome is Json { name: Text, role: access.Role }

pub fn handle_connection(edit connection: listener.Connection, tokens: access.Tokens, quota: Int) {
  // No request reads or writes without waiting for its caller's turn.
  claim never uses saved_state.Database.state except [look_up, saved_state.Database.watch]
  claim never uses saved_state.Database.change except [change]

  connection.mark_idle()
  hello = connection.read_line(max_hello_bytes)
  caller = tokens.sign_in(connection.socket, protocol.parse_token(hello)) catch refusal {
    return connection.send("{json.encode(refusal)}\n")
  }

  connection.send("{json.encode(Welcome { name: caller.name, role: caller.role })}\n")
  var following: Size? = none  // How far the news has been sent, while the caller is following it.
  loop {
    connection.mark_idle()  // A shutdown doesn't wait for a connection that is between requests.
    line = if following is some(sent) {
      push_news(edit connection, caller, sent)
    } else {
      connection.read_line(max_line_bytes)
    }

    following = none
    reply = respond(caller, line, quota, edit following) catch e {
      match e {
        Refusal(refusal) => json.encode(refusal)
        error.Error(failure) => json.encode(report_failed_save(failure))
      }
    }

    connection.send("{reply}\n")
  }
}

// Sends the news as it happens, and returns the caller's next request. A slow reader skips to the
// latest verdicts, so nothing piles up for it.
fn push_news(edit connection: listener.Connection, caller: Caller, after: Size) -> List<u8> {
  var sent = after
  loop {
    watch = database.watch(state => state.latest_news > sent) catch _ {
      fail listener.EndReason.aborted
    }

    if connection.read_line_or(max_line_bytes, watch.key, () => watch.is_due()) is some(line) {
      return line
    }

    page = look_up(caller, state => {
      news.page(state, sent) catch _ { panic("the news only grows") }
    }) catch _ {
      fail listener.EndReason.aborted
    }

    if not page.news.is_empty() { connection.send("{json.encode(page)}\n") }
    connection.mark_idle()
    sent = page.next
  }
}

fn respond(caller: Caller, line: [u8], quota: Int, edit following: Size?) -> Text {
  match in_turn(caller, :parsing, () => protocol.parse(line)) {
    :catalog(it) => curate(caller, (state, by, _) => catalog.put(edit state, by, it.specimens))
    :rank(it) =>
      curate(caller, (state, by, _) => rankings.set(edit state, by, it.source, it.family, it.rank))
    :unrank(it) =>
      curate(caller, (state, by, _) => rankings.set(edit state, by, it.source, it.family, none))
    :reject(it) => curate(caller, (state, by, now) => rulings.reject(edit state, by, it.batch, now))
    :reopen(it) => curate(caller, (state, by, _) => rulings.reopen(edit state, by, it.batch))
    :lock(cell) => curate(caller, (state, by, _) => locks.set(edit state, by, cell, true))
    :unlock(cell) => curate(caller, (state, by, _) => locks.set(edit state, by, cell, false))
    :accept(it) => {
      by = caller.as_curator()
      json.encode(change(caller, (state, now) => rulings.accept(edit state, by, it.batch, now)))
    }
    :rankings => look_up(caller, state => json.encode(queries.rankings(state, caller.as_curator())))
    :held(page) =>
      look_up(caller, state => json.encode(queries.held(state, caller.as_curator(), page.after)))
    :submit(it) =>
      contribute(caller, (state, by, now) => intake.record(edit state, by, it, now, quota))
    :withdraw(it) =>
      contribute(caller, (state, by, now) => withdrawals.withdraw(edit state, by, it, now))
    :confirm(it) =>
      contribute(caller, (state, by, _) => confirmations.confirm(edit state, by, it.id))
    :news(it) => look_up(caller, state => json.encode(news.page(state, it.after)))
    :follow(it) => {
      page = look_up(caller, state => news.page(state, it.after))
      following = page.next
      json.encode(page)
    }
    :trace(cell) => look_up(caller, state => json.encode(queries.trace(state, cell)))
    :batch(about) => look_up(caller, state => json.encode(queries.batch(state, about.batch)))
    :specimen(about) =>
      look_up(caller, state => json.encode(queries.specimen(state, about.specimen)))
  }
}

// Makes a change that only a curator may make, and that has nothing to report.
fn curate(
  caller: Caller,
  apply: pure fn(edit State, Curator, Moment) fails Refusal uses nothing,
) -> Text {
  curator = caller.as_curator()
  change(caller, (state, now) => apply(edit state, curator, now))
  `{"ok":true}`
}

// Makes a change that only a peer may make, and reports on the batch that it's about.
fn contribute(
  caller: Caller,
  apply: pure fn(edit State, Peer, Moment) -> BatchNumber fails Refusal uses nothing,
) -> Text {
  peer = caller.as_peer()
  json.encode(change(caller, (state, now) => {
    number = apply(edit state, peer, now)
    reasons.outcome(state, number)
  }))
}

// Runs `apply` on a draft of the State, and waits until its edits are on disk.
fn change<T: Copy + Owned>(
  caller: Caller,
  apply: pure fn(edit State, Moment) -> T fails Refusal uses nothing,
) -> T {
  in_turn(caller, :writing, () => {
    database.change(rules.no_caller(), (state, tx) => apply(edit state, tx.now))
  })
}

// Runs `query` on what's on disk. A long one is paused now and then for the other callers.
fn look_up<T: Copy + Owned>(
  caller: Caller,
  query: pure fn(State) -> T fails Refusal uses nothing,
) -> T {
  in_turn(caller, :reading, () => {
    state = database.state()
    cores.compute(() => query(state)) else fail try_later()
  })
}

// Each has a queue of its own, so that a caller's reads and writes don't wait for each other.
type Work = parsing | reading | writing

// Each caller gets one turn at a time, however many connections it has. Replies are sent outside
// of it, or a connection that stopped reading them would hold up the caller's others.
fn in_turn<T, E>(caller: Caller, kind: Work, work: fn() -> T fails E) -> T {
  slots.run_when_free("{caller.role.name} {caller.name} {kind.name}", () => 1, forever, () => {
    // Without a wait in the slot, each connection would find it free, and none would ever queue.
    _ = tasks.sleep(0s)
    work()
  }) else fail try_later()
}

fn try_later() -> Refusal {
  Refusal(:unavailable, "nothing was saved, so try again later")
}

fn report_failed_save(failure: error.Error) -> Refusal {
  Log.line("can't save a change: {failure}")
  if failure.had_no_effect() {
    try_later()
  } else {
    Refusal(:unsure, "it may have been saved, and is safe to send again")
  }
}

// The listener calls this whenever a connection ends, unless handle_connection returned normally.
pub fn send_goodbye(socket: net.Conn, reason: listener.EndReason) {
  refusal = match reason {
    :full => Refusal(:unavailable, "the server is full, so try again later")
    :too_long => Refusal(:too_long, "the line is too long")
    :draining | :idle | :stopped(_) | :closed | :aborted => return
  }

  _ = Net.write(socket, "{json.encode(refusal)}\n")
}
