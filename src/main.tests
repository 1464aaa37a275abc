// These tests run the real main on a simulated network, disk and clock.
import json
import tasks
import server/scenarios {
  checkpoint, close, power_loss, run_command, send_sigterm, set_disk_fault, start, wait,
  write_bytes,
}
import ./requests {
  accept, catalog, confirm, get_batch, get_news, get_specimen, get_trace, hello, lock, rank, reject,
  reopen, submit, unlock, unrank, withdraw,
}

with scenarios

// ## The server and its connections

const everyone = ["ana", "kew", "madrid", "paris"]

fn token(name: Str) -> Text { "{name}-0123456789abcdef" }

// Starts the server, and signs everyone in on a connection that has their name.
fn with_server(scenario: fn()) {
  curators = "CURATOR_TOKENS=ana:{token("ana")},luis:{token("luis")}"
  peers = "PEER_TOKENS=kew:{token("kew")},madrid:{token("madrid")},paris:{token("paris")}"
  scenarios.run(main, settings: ["--listen", "127.0.0.1:8090", "NO_TLS=1", curators, peers], () => {
    sign_everyone_in()
    scenario()
  })
}

fn sign_everyone_in() {
  for name in everyone {
    expect send(name, hello(token(name))).starts_with(`{"name":"` + name)
  }
}

fn reconnect_everyone() {
  for name in everyone { close(name) }
  sign_everyone_in()
}

fn restart_after_power_loss() {
  power_loss()
  start([])
  reconnect_everyone()
}

// A save that outlives its connection could otherwise finish between a test's later reads.
fn reconnect_after_faults() {
  wait(1m)
  reconnect_everyone()
}

// Sends a request on the named connection, which stays open. Returns the reply, which is empty if
// there wasn't one.
fn send(connection: Str, request: Str) -> Text {
  write_bytes(connection, "{request}\n", 10s).bytes().utf8_lossy().trim_end()
}

// Sends a request, and doesn't wait for its reply.
fn post(connection: Str, request: Str) { _ = write_bytes(connection, "{request}\n", 1ms) }

fn receive(connection: Str) -> Text {
  write_bytes(connection, "", 1s).bytes().utf8_lossy().trim_end()
}

// Catalogs s1 to s3 with the name "label". Paris and Madrid rank 5, and Paris only in their family.
fn set_up(kew: Int = 9) {
  for request in [
    catalog(["id=s1 name=label", "id=s2 name=label", "id=s3 name=label"]),
    rank("kew", kew),
    rank("madrid", 5),
    rank("paris", 5, family: "Rubiaceae"),
  ] {
    expect send("ana", request) == ok
  }
}

// ## Replies

const ok = `{"ok":true}`

const paris_adopted = `{"batch":"paris/1","verdict":"adopted","reasons":[]}`

// The reply for a specimen that shows just its label's name. `locked` is a JSON list.
fn just_the_label(id: Str, locked: Str? = none) -> Text {
  reply = json.object()
    .put("specimen", id)
    .put("family", "Rubiaceae")
    .raw("name", `{"value":"label","from":"label"}`)
  if locked is some(fields) { reply.raw("locked", fields).finish() } else { reply.finish() }
}

fn verdict_in(reply: Str) -> Text { json.parse(reply).at("verdict").text() }

fn error_in(reply: Str) -> Text { json.parse(reply).at("error").text() }

fn verdict_of(batch: Str) -> Text { verdict_in(send("ana", get_batch(batch))) }

// A specimen's name and its credit, as in "Cinchona from kew/1".
fn name_of(specimen: Str) -> Text {
  reply = json.parse(send("kew", get_specimen(specimen)))
  "{reply.at("name").at("value").text()} from {reply.at("name").at("from").text()}"
}

fn end_of_news() -> Int { json.parse(send("ana", `{"op":"news"}`)).at("next").int() }

fn news_after(position: Int) -> Text {
  json.parse(send("ana", get_news(after: position))).at("news").json()
}

// ## Starting, signing in and stopping

test "the server won't start with a shared token or a malformed source" {
  peers: Text = each(
    "kew:{token("ana")}",
    "kew:{token("kew")},paris:{token("kew")}",
    "Kew/Gardens:{token("kew")}",
  )
  curators = "CURATOR_TOKENS=ana:{token("ana")}"
  scenarios.run(
    main,
    autostart: false,
    settings: ["NO_TLS=1", curators, "PEER_TOKENS={peers}"],
    () => { expect run_command("--listen 127.0.0.1:8090").exit_code == 2 },
  )
}

test "the server won't take tokens in the clear unless it's told to" {
  curators = "CURATOR_TOKENS=ana:{token("ana")}"
  scenarios.run(
    main,
    autostart: false,
    settings: [curators, "PEER_TOKENS=kew:{token("kew")}"],
    () => {
      outcome = run_command("--listen 127.0.0.1:8090")
      expect outcome.exit_code == 2 and outcome.stderr.contains("TLS_CERT")
    },
  )
}

test "a caller is told their name and role" {
  with_server(() => {
    expect send("a", hello(token("ana"))) == `{"name":"ana","role":"curator"}`
    expect send("b", hello(token("kew"))) == `{"name":"kew","role":"peer"}`
  })
}

test "a stranger is turned away, and the lines after their first aren't run" {
  with_server(() => {
    cataloguing = catalog(["id=s1"])
    first_line: Text = each(hello(token("eve")), cataloguing, "")
    reply = write_bytes("stranger", "{first_line}\n{hello(token("ana"))}\n{cataloguing}\n", 1s)
    expect reply.bytes().starts_with(`{"error":"bad_token"`) and reply.is_closed()
    expect send("ana", get_specimen("s1")).starts_with(`{"error":"unknown_specimen"`)
  })
}

// Runs a server whose tokens are short enough that guessing them is limited.
fn with_short_tokens(scenario: fn()) {
  (curators, peers) = ("CURATOR_TOKENS=ana:short-ana", "PEER_TOKENS=kew:short-kew")
  scenarios.run(
    main,
    settings: ["--listen", "127.0.0.1:8090", "NO_TLS=1", curators, peers],
    scenario,
  )
}

// Signs in from a public address. The listener asks for that twice, and the sign-in once.
fn call_as(name: Str) -> Text {
  for _ in 0..3 {
    Net.peer_key.answer_next(net.PeerKey { network: 7, subnet: 7, is_public: true })
  }

  reply = send("caller", hello("short-{name}"))
  close("caller")
  reply
}

test "only wrong tokens count against an address, and each counts once" {
  (name, wrong_tries): (Text, Int) = (each("ana", "kew"), each(0, 29))
  with_short_tokens(() => {
    for _ in 0..wrong_tries { expect call_as("eve").starts_with(`{"error":"bad_token"`) }
    for _ in 0..60 { expect call_as(name).starts_with(`{"name":"` + name) }

    // Guessing is still slowed down.
    for _ in 0..60 { _ = call_as("eve") }
    expect [call_as("eve"), call_as("eve")].any(it => it.starts_with(`{"error":"unavailable"`))
  })
}

test "a peer can't do the curator's work" {
  with_server(() => {
    for request in [
      catalog(["id=s1"]),
      rank("kew", 100),
      unrank("paris"),
      accept("kew/1"),
      reject("paris/1"),
      reopen("kew/1"),
      `{"op":"rankings"}`,
      `{"op":"held"}`,
    ] {
      expect send("kew", request).starts_with(`{"error":"forbidden"`)
    }
  })
}

test "a malformed request is refused, and the connection stays open" {
  with_server(() => {
    for request in [
      "hello",
      `{"op":"burn"}`,
      catalog(["id=s1 place=Bogotá"], family: "rubiaceae"),
      catalog(["id=s1 plaec=Bogotá"]),
      catalog(["id=s1 date=Bogotá"]),
    ] {
      expect send("ana", request).starts_with(`{"error":"bad_request"`)
    }

    expect send("ana", catalog(["id=s1 place=Bogotá"])) == ok
  })
}

test "a shutdown doesn't wait for an idle caller or a follower" {
  with_server(() => {
    _ = send("kew", `{"op":"follow"}`)
    since = checkpoint()
    send_sigterm()
    expect since.exit_codes() == [0]
    expect checkpoint().at - since.at < 1_000
  })
}

// ## The catalog and batches

test "the catalog survives a power failure" {
  with_server(() => {
    expect send("ana", get_specimen("s1"))
      == `{"error":"unknown_specimen","message":"s1 isn't in the catalog"}`
    expect send("ana", catalog(["id=s1 place=Bogotá"])) == ok

    restart_after_power_loss()
    expect send("kew", get_specimen("s1"))
      == `{"specimen":"s1","family":"Rubiaceae","place":{"value":"Bogotá","from":"label"}}`
  })
}

test "a batch belongs to the peer that sent it, and a curator can't send one" {
  with_server(() => {
    expect send("ana", catalog(["id=s1 place=Bogotá"])) == ok
    expect send("ana", submit("1", "s1.name=Cinchona")).starts_with(`{"error":"forbidden"`)
    expect send("paris", submit("kew/1", "s1.name=Cinchona")).starts_with(`{"error":"bad_request"`)
    expect send("paris", submit("1", "s1.name=Cinchona"))
      == `{"batch":"paris/1","verdict":"rejected","reasons":[{"why":"untrusted","specimen":"s1","field":"name"}]}`
    expect send("kew", get_batch("kew/1")).starts_with(`{"error":"unknown_batch"`)
    expect send("kew", get_batch("paris/1")).contains(`"value":"Cinchona"`)
  })
}

test "a peer is told what was adopted, and why not" {
  with_server(() => {
    set_up()
    expect send("ana", catalog(["id=s1"])) == ok  // So that its trace has no label.
    expect send("kew", submit("1", "s1.name=Cinchona"))
      == `{"batch":"kew/1","verdict":"adopted","reasons":[]}`
    expect send("paris", submit("1", "s1.name=Ladenbergia"))
      == `{"batch":"paris/1","verdict":"rejected","reasons":`
        + `[{"why":"outranked","other":"kew/1","specimen":"s1","field":"name"}]}`
    expect send("paris", get_trace("s1.name"))
      .starts_with(`{"current":{"value":"Cinchona","from":"kew/1"},"history":[{"batch":"kew/1"`)

    expect send("ana", unrank("kew")) == ok
    expect name_of("s1") == "Ladenbergia from paris/1"
  })
}

test "when equals contradict each other at once, both end up held" {
  with_server(() => {
    set_up(kew: 5)
    replies = simulate(
      only: [],
      () => tasks.map(["kew", "paris"], name => send(name, submit("1", "s1.name={name}"))),
    )
    expect replies.map(reply => verdict_in(reply)).sorted() == ["adopted", "held"]
    expect verdict_of("kew/1") == "held" and verdict_of("paris/1") == "held"
    expect send("ana", get_specimen("s1")) == just_the_label("s1")
  })
}

test "when a peer sends two batches under one id at once, only one is taken" {
  with_server(() => {
    set_up(kew: 5)
    _ = send("kew-too", hello(token("kew")))
    replies = simulate(
      only: [],
      () => tasks.map(["kew", "kew-too"], name => send(name, submit("1", "s1.name={name}"))),
    )
    expect replies.count(reply => reply.contains("adopted")) == 1
    expect replies.count(reply => reply.contains("id_in_use")) == 1
  })
}

// This runs many times, with a crash, a power loss or a bad disk at each write and sync in turn.
test "whatever fails, a batch takes effect whole or not at all, and a confirmed one is kept" {
  with_server(() => {
    set_up()
    expect verdict_in(send("paris", submit("1", "s1.name=Cinchona"))) == "adopted"
    rival = submit("1", "s1.name=Remijia s1.date=1940")
    reply = simulate(() => send("kew", rival))

    reconnect_after_faults()
    shown = send("ana", get_specimen("s1"))
    was_saved = shown.count(`"from":"kew/1"`) == 2 and verdict_of("paris/1") == "rejected"
    was_dropped = not shown.contains("kew/1") and verdict_of("paris/1") == "adopted"
    expect (was_saved and not reply.contains("unavailable"))
      or (was_dropped and not reply.contains("adopted"))
    expect verdict_in(send("kew", rival)) == "adopted"
  })
}

test "a write waits for just one of a peer's, however many it sends, and all of those are taken" {
  (connections, each_sends) = (each(1, 3, 20), each(1, 2))

  // Each of these writes puts that batch of Paris's in the news.
  (other, request, batch): (Text, Text, Text) = each(
    ("ana", reject("paris/1"), "paris/1"),
    ("paris", submit("2", "s1.name=Cinchona"), "paris/2"),
  )

  with_server(() => {
    set_up(kew: each(0, 9))
    _ = send("paris", submit("1", "s1.name=Cinchona"))
    for at in 0..connections { _ = send("kew-{at}", hello(token("kew"))) }
    since = end_of_news()

    set_disk_fault(:slow(1s))
    for at in 0..connections {
      for turn in 0..each_sends {
        field = if turn == 0 { "name" } else { "place" }
        post("kew-{at}", submit("{at}-{turn}", "s1.{field}=Cinchona"))
      }
    }

    post(other, request)
    wait(2m)
    _ = receive(other)
    news = send("ana", get_news(after: since))
    (earlier, later) = news.cut_text(batch)
    expect later is not none and earlier.count("kew/") <= 1
    expect news.count("kew/") == connections * each_sends
  })
}

// ## Rulings

test "the curator can list the rankings and what's held" {
  with_server(() => {
    set_up(kew: 5)
    for name in ["kew", "paris"] { _ = send(name, submit("1", "s1.name={name}")) }
    expect send("ana", `{"op":"rankings"}`)
      == `{"rankings":[{"source":"kew","rank":5},{"source":"madrid","rank":5},`
        + `{"source":"paris","family":"Rubiaceae","rank":5}]}`
    expect send("ana", `{"op":"held","after":"kew/1"}`)
      == `{"held":[{"batch":"paris/1","verdict":"held","reasons":`
        + `[{"why":"tied","other":"kew/1","specimen":"s1","field":"name"}]}]}`
  })
}

test "a ruling ends a tie, is signed, and can be taken back" {
  with_server(() => {
    set_up(kew: 5)
    for name in ["kew", "paris"] { _ = send(name, submit("1", "s1.name={name}")) }
    expect send("ana", accept("paris/1")) == `{"accepted":["paris/1"]}`
    expect name_of("s1") == "paris from paris/1"
    expect send("kew", get_batch("paris/1"))
      .contains(`"ruling":{"decision":"accepted","curator":"ana"`)

    expect send("ana", reopen("paris/1")) == ok
    expect verdict_of("kew/1") == "held" and verdict_of("paris/1") == "held"

    expect send("ana", reject("paris/1")) == ok
    expect verdict_of("kew/1") == "adopted"
    expect send("paris", get_batch("paris/1")).contains(`"reasons":[{"why":"ruled_out"}]`)
  })
}

test "when curators accept both sides of a tie at once, one is refused and leaves no mark" {
  with_server(() => {
    set_up(kew: 5)
    for name in ["kew", "paris"] { _ = send(name, submit("1", "s1.name={name}")) }
    _ = send("luis", hello(token("luis")))
    (first, second) = simulate(
      only: [],
      () => tasks.all(() => send("ana", accept("kew/1")), () => send("luis", accept("paris/1"))),
    )
    expect first.contains("blocked") != second.contains("blocked")

    (winner, loser) = if second.contains("blocked") {
      ("kew/1", "paris/1")
    } else {
      ("paris/1", "kew/1")
    }

    expect verdict_of(winner) == "adopted" and verdict_of(loser) == "rejected"
    expect not send("ana", get_batch(loser)).contains("ruling")
  })
}

test "a peer can't overturn an accept by disputing its base, even after a restart" {
  with_server(() => {
    set_up()
    _ = send("paris", submit("1", "s1.name=a"))
    _ = send("paris", submit("2", "s2.name=b", on: ["paris/1"]))
    expect verdict_in(send("madrid", submit("1", "s2.name=c"))) == "held"
    expect send("ana", accept("paris/2")) == `{"accepted":["paris/2"]}`
    held = `{"batch":"kew/1","verdict":"held","reasons":`
      + `[{"why":"upsets_accepted","other":"paris/1","specimen":"s1","field":"name"}]}`
    for _ in 0..2 {
      expect send("kew", submit("1", "s1.name=k")) == held
      expect send("ana", `{"op":"held"}`) == `{"held":[` + held + "]}"
      expect ["paris/1", "paris/2", "madrid/1"].map(it => verdict_of(it))
        == ["adopted", "adopted", "rejected"]
      expect name_of("s1") == "a from paris/1"
      expect name_of("s2") == "b from paris/2"
      expect not send("kew", get_batch("paris/1")).contains("ruling")

      restart_after_power_loss()
    }
  })
}

test "an accept sticks whether it comes just before or just after a rival to its base" {
  with_server(() => {
    set_up()
    _ = send("paris", submit("1", "s1.name=a"))
    _ = send("paris", submit("2", "s2.name=b", on: ["paris/1"]))
    expect verdict_in(send("madrid", submit("1", "s2.name=c"))) == "held"
    (accepted, _) = simulate(
      only: [],
      () => tasks.all(
        () => send("ana", accept("paris/2")),
        () => send("kew", submit("1", "s1.name=k")),
      ),
    )
    expect verdict_of("paris/2") == "adopted" and verdict_of("madrid/1") == "rejected"
    expect verdict_of("kew/1") == if accepted.contains("paris/1") { "rejected" } else { "held" }
  })
}

test "a peer can't overturn a reject by sending the same value under a new id" {
  with_server(() => {
    set_up()
    _ = send("paris", submit("1", "s1.name=a"))
    expect send("ana", reject("paris/1")) == ok
    expect send("paris", submit("2", "s1.name=a"))
      == `{"batch":"paris/2","verdict":"held","reasons":`
        + `[{"why":"repeats_ruled_out","other":"paris/1","specimen":"s1","field":"name"}]}`
  })
}

// ## Withdrawals and confirmations

test "a peer gives way on one field, which it can safely say again, even after a restart" {
  with_server(() => {
    set_up()
    expect send("paris", submit("1", "s1.name=a s2.name=b")) == paris_adopted
    _ = send("paris", submit("2", "s3.name=c", on: ["paris/1"]))
    expect verdict_in(send("madrid", submit("1", "s1.name=m"))) == "held"
    since = end_of_news()
    expect send("paris", withdraw("1", "s1.name")) == paris_adopted
    end = end_of_news()
    for _ in 0..2 {
      expect news_after(since)
        == `[{"batch":"paris/1","verdict":"adopted","withdrawn":1},`
          + `{"batch":"paris/2","verdict":"adopted"},{"batch":"madrid/1","verdict":"adopted"}]`
      expect ["s1", "s2", "s3"].map(it => name_of(it))
        == ["m from madrid/1", "b from paris/1", "c from paris/2"]
      expect send("kew", get_trace("s1.name"))
        .contains(`{"batch":"paris/1","value":"a","verdict":"withdrawn"`)
      for again in [withdraw("1", "s1.name"), submit("1", "s1.name=a s2.name=b"), confirm("1")] {
        expect send("paris", again) == paris_adopted
      }

      expect end_of_news() == end

      restart_after_power_loss()
    }

    expect send("paris", `{"op":"withdraw","id":"1"}`)
      == `{"batch":"paris/1","verdict":"rejected","reasons":[{"why":"withdrawn"}]}`
  })
}

test "a hold for a changed base outlasts a restart, and so does its confirmation" {
  with_server(() => {
    set_up()
    expect send("paris", submit("1", "s1.name=a s2.name=b")) == paris_adopted
    _ = send("madrid", submit("1", "s3.name=c", on: ["paris/1"]))
    expect send("paris", withdraw("1", "s1.name")) == paris_adopted
    restart_after_power_loss()
    expect send("ana", `{"op":"held"}`)
      == `{"held":[{"batch":"madrid/1","verdict":"held",`
        + `"reasons":[{"why":"base_changed","other":"paris/1"}]}]}`
    expect send("madrid", confirm("1")) == `{"batch":"madrid/1","verdict":"adopted","reasons":[]}`

    restart_after_power_loss()
    expect send("ana", rank("madrid", 6)) == ok
    expect verdict_of("madrid/1") == "adopted"
  })
}

test "only a batch's own source can withdraw or confirm, and a refusal withdraws nothing" {
  with_server(() => {
    set_up()
    expect send("paris", submit("1", "s1.name=a s2.name=b")) == paris_adopted
    since = end_of_news()
    for request in [withdraw("1", "s1.name"), confirm("1")] {
      expect error_in(send("ana", request)) == "forbidden"
      expect error_in(send("madrid", request)) == "unknown_batch"
    }

    for request in [withdraw("paris/1", "s1.name"), confirm("paris/1")] {
      expect error_in(send("madrid", request)) == "bad_request"
    }

    fields: Text = each("s1.name s3.name", "s1.name s9.name")
    expect error_in(send("paris", withdraw("1", fields))) == "unknown_correction"
    for name in ["ana", "paris"] {
      expect error_in(send(name, withdraw("1", ""))) == "bad_request"
    }

    expect name_of("s1") == "a from paris/1" and end_of_news() == since
  })
}

test "when a withdrawal and an accept come at once, the accepted batch never changes" {
  with_server(() => {
    set_up()
    expect send("paris", submit("1", "s1.name=a s2.name=b")) == paris_adopted
    _ = send("madrid", submit("1", "s3.name=c", on: ["paris/1"]))
    (_, reply) = simulate(
      only: [],
      () => tasks.all(
        () => send("ana", accept("madrid/1")),
        () => send("paris", withdraw("1", "s1.name")),
      ),
    )
    expect verdict_of("madrid/1") == "adopted"
    expect name_of("s1")
      == if reply == paris_adopted { "label from label" } else { "a from paris/1" }
    expect reply == paris_adopted or error_in(reply) == "blocked"
  })
}

test "a batch that's sent during a withdrawal from its base is held just if it came first" {
  with_server(() => {
    set_up()
    expect send("paris", submit("1", "s1.name=a s2.name=b")) == paris_adopted
    since = end_of_news()
    _ = simulate(
      only: [],
      () => tasks.all(
        () => send("madrid", submit("1", "s3.name=c", on: ["paris/1"])),
        () => send("paris", withdraw("1", "s1.name")),
      ),
    )

    // If it came first, it took a place in the news before the withdrawal, and another after.
    came_first = end_of_news() == since + 3
    expect verdict_of("madrid/1") == if came_first { "held" } else { "adopted" }
  })
}

test "whatever fails, a withdrawal and its holds take effect together or not at all" {
  with_server(() => {
    set_up()
    expect send("paris", submit("1", "s1.name=a s2.name=b")) == paris_adopted
    _ = send("madrid", submit("1", "s3.name=c", on: ["paris/1"]))
    reply = simulate(() => send("paris", withdraw("1", "s1.name")))

    reconnect_after_faults()
    was_saved = name_of("s1") == "label from label" and verdict_of("madrid/1") == "held"
    was_dropped = name_of("s1") == "a from paris/1" and verdict_of("madrid/1") == "adopted"
    expect (was_saved and not reply.contains("unavailable"))
      or (was_dropped and not reply.contains("adopted"))
    expect send("paris", withdraw("1", "s1.name")) == paris_adopted
      and verdict_of("madrid/1") == "held"
  })
}

// ## Locks

test "everyone sees which fields are locked, even after a restart, and it's no news" {
  with_server(() => {
    set_up()
    for field in ["date", "name", "name"] { expect send("ana", lock("s1.{field}")) == ok }

    for _ in 0..2 {
      expect send("kew", get_specimen("s1")) == just_the_label("s1", locked: `["name","date"]`)
      expect send("kew", get_specimen("s2")) == just_the_label("s2")

      restart_after_power_loss()
    }

    expect send("ana", lock("s1.place")) == ok
    expect send("ana", get_specimen("s1"))
      == just_the_label("s1", locked: `["name","place","date"]`)
    for field in ["date", "name", "name", "place"] {
      expect send("ana", unlock("s1.{field}")) == ok
    }

    expect send("kew", get_specimen("s1")) == just_the_label("s1")
    expect end_of_news() == 0
  })
}

test "a peer is told of a lock, may correct the other fields, and gets in once it's lifted" {
  with_server(() => {
    set_up()
    expect send("ana", lock("s1.name")) == ok
    expect send("kew", submit("1", "s1.name=k"))
      == `{"batch":"kew/1","verdict":"rejected","reasons":[{"why":"locked","specimen":"s1","field":"name"}]}`
    expect send("kew", get_specimen("s1")) == just_the_label("s1", locked: `["name"]`)
    expect send("kew", get_trace("s1.name"))
      .contains(`{"batch":"kew/1","value":"k","verdict":"rejected"`)
    expect error_in(send("ana", accept("kew/1"))) == "blocked"
    expect not send("ana", get_batch("kew/1")).contains("ruling")
    expect send("paris", submit("1", "s1.place=Mariquita")) == paris_adopted

    since = end_of_news()
    expect send("ana", unlock("s1.name")) == ok
    expect news_after(since) == `[{"batch":"kew/1","verdict":"adopted"}]`
    expect name_of("s1") == "k from kew/1"
  })
}

test "only a curator can lock or unlock, and only a field of a specimen in the catalog" {
  with_server(() => {
    set_up()
    expect send("ana", lock("s1.name")) == ok
    for id in ["s1", "s2", "s9"] {
      for request in [lock("{id}.name"), unlock("{id}.name")] {
        expect error_in(send("kew", request)) == "forbidden"
      }

      for request in [lock("{id}.family"), unlock("{id}.family")] {
        for name in ["ana", "kew"] { expect error_in(send(name, request)) == "bad_request" }
      }
    }

    for request in [lock("s9.name"), unlock("s9.name")] {
      expect error_in(send("ana", request)) == "unknown_specimen"
    }

    expect send("kew", get_specimen("s1")) == just_the_label("s1", locked: `["name"]`)
    expect not send("kew", get_specimen("s2")).contains("locked")
  })
}

test "a lock holds whether it comes just before or just after a batch and its accept" {
  with_server(() => {
    set_up()
    _ = send("luis", hello(token("luis")))
    _ = simulate(
      only: [],
      () => tasks.all(
        () => send("ana", lock("s1.name")),
        () => send("kew", submit("1", "s1.name=k")),
        () => send("luis", accept("kew/1")),
      ),
    )
    expect verdict_of("kew/1") == "rejected"
      and send("kew", get_specimen("s1")) == just_the_label("s1", locked: `["name"]`)
  })
}

test "whatever fails, a lock and its rejections take effect together or not at all" {
  with_server(() => {
    set_up()
    _ = send("kew", submit("1", "s1.name=k"))
    reply = simulate(() => send("ana", lock("s1.name")))

    reconnect_after_faults()
    shown = send("kew", get_specimen("s1"))
    was_saved =
      shown == just_the_label("s1", locked: `["name"]`) and verdict_of("kew/1") == "rejected"
    was_dropped = not shown.contains("locked") and verdict_of("kew/1") == "adopted"
    expect (was_saved and not reply.contains("unavailable")) or (was_dropped and reply != ok)
  })
}

test "a catalog that would erase a locked value is refused whole" {
  with_server(() => {
    set_up()
    expect send("ana", catalog(["id=t date=1783"])) == ok
    expect send("ana", lock("t.date")) == ok
    expect verdict_in(send("kew", submit("1", "s2.name=k t.date=1783"))) == "adopted"
    since = end_of_news()

    refiling = catalog(["id=u", "id=t"], family: "Poaceae")
    with_null = `{"op":"catalog","specimens":[{"id":"u","family":"Poaceae"},`
      + `{"id":"t","family":"Poaceae","date":null}]}`
    for request in [refiling, with_null] {
      expect send("ana", request)
        == `{"error":"blocked","message":"the date of t is locked, so give it a value or unlock it"}`
    }

    expect error_in(send("kew", refiling)) == "forbidden"
    expect error_in(send("ana", catalog(["id=t", "id=u date=spring"]))) == "bad_request"

    expect error_in(send("ana", get_specimen("u"))) == "unknown_specimen"
    expect send("ana", get_specimen("t"))
      == `{"specimen":"t","family":"Rubiaceae","date":{"value":"1783","from":"kew/1"},"locked":["date"]}`
    expect name_of("s2") == "k from kew/1" and end_of_news() == since
  })
}

test "a locked value can be replaced by a specimen's last entry, or emptied once it's unlocked" {
  with_server(() => {
    expect send("ana", catalog(["id=t date=1783"])) == ok
    for field in ["date", "place"] { expect send("ana", lock("t.{field}")) == ok }
    expect error_in(send("ana", catalog(["id=t date=1784", "id=t"]))) == "blocked"
    expect send("ana", catalog(["id=t", "id=t date=1784"])) == ok
    expect send("ana", get_specimen("t")).contains(`"date":{"value":"1784","from":"label"}`)

    expect send("ana", unlock("t.date")) == ok
    expect send("ana", catalog(["id=t"])) == ok
    expect send("ana", get_specimen("t"))
      == `{"specimen":"t","family":"Rubiaceae","locked":["place"]}`
  })
}

// ## News

test "a follower is told when its batch is beaten, until its next request" {
  with_server(() => {
    set_up()
    _ = send("paris", submit("1", "s1.name=Cinchona"))
    expect send("paris", `{"op":"follow"}`)
      == `{"news":[{"batch":"paris/1","verdict":"adopted"}],"next":1,"more":false}`
    expect send("ana", catalog(["id=s1 place=Bogotá"])) == ok
    expect receive("paris") == ""

    _ = send("kew", submit("1", "s1.name=Remijia"))
    beaten = `{"news":[{"batch":"paris/1","verdict":"rejected"},`
      + `{"batch":"kew/1","verdict":"adopted"}],"next":3,"more":false}`
    expect receive("paris") == beaten

    expect send("paris", get_news(after: 1)) == beaten
    expect send("ana", reject("kew/1")) == ok
    expect receive("paris") == ""
  })
}

// ## The surprises that README.md warns of

test "taking back an accept leaves the bases that it accepted" {
  with_server(() => {
    set_up()
    expect send("ana", unrank("madrid")) == ok
    _ = send("madrid", submit("1", "s1.name=junk"))
    _ = send("kew", submit("1", "s1.name=good"))
    _ = send("paris", submit("1", "s2.name=p", on: ["madrid/1"]))
    expect send("ana", accept("paris/1")) == `{"accepted":["madrid/1","paris/1"]}`

    expect send("ana", each(reopen("paris/1"), reject("paris/1"))) == ok
    expect send("ana", get_batch("madrid/1")).contains(`"decision":"accepted"`)
    expect verdict_of("madrid/1") == "adopted" and verdict_of("kew/1") == "rejected"
    expect name_of("s1") == "junk from madrid/1"

    expect send("ana", reopen("madrid/1")) == ok
    expect verdict_of("madrid/1") == "rejected" and verdict_of("paris/1") == "rejected"
    expect name_of("s1") == "good from kew/1"
  })
}

test "accepting a chain's start holds its accepted end, until that's accepted again" {
  with_server(() => {
    set_up()
    _ = send("kew", submit("1", "s1.name=a"))
    _ = send("kew", submit("2", "s1.name=b", on: ["kew/1"]))
    _ = send("kew", submit("3", "s2.name=c", on: ["kew/2"]))
    expect send("ana", accept("kew/3")) == `{"accepted":["kew/3"]}`

    expect send("ana", accept("kew/1")) == `{"accepted":["kew/1"]}`
    expect send("ana", `{"op":"held"}`)
      == `{"held":[{"batch":"kew/2","verdict":"held","reasons":`
        + `[{"why":"revises_accepted","other":"kew/1","specimen":"s1","field":"name"}]},`
        + `{"batch":"kew/3","verdict":"held","reasons":[{"why":"builds_on","other":"kew/2"}]}]}`
    expect name_of("s1") == "a from kew/1"

    expect send("ana", accept("kew/3")) == `{"accepted":["kew/2","kew/3"]}`
    expect name_of("s1") == "b from kew/2"
  })
}

test "a withdrawal can uncover an earlier correction with the value that was rejected" {
  with_server(() => {
    set_up()
    _ = send("kew", submit("1", "s1.name=a"))
    _ = send("kew", submit("2", "s1.name=b s2.name=c", on: ["kew/1"]))
    _ = send("kew", submit("3", "s1.name=a", on: ["kew/2"]))
    expect send("ana", reject("kew/3")) == ok
    expect name_of("s1") == "b from kew/2"

    _ = send("kew", withdraw("2", "s1.name"))
    expect name_of("s1") == "a from kew/1"
    expect ["kew/1", "kew/2", "kew/3"].map(it => verdict_of(it))
      == ["adopted", "adopted", "rejected"]
  })
}

test "a rejected value with an invisible character added isn't a repeat" {
  with_server(() => {
    set_up()
    _ = send("kew", submit("1", "s1.name=Remijia"))
    expect send("ana", reject("kew/1")) == ok
    expect verdict_in(send("kew", submit("2", "s1.name=Remijia\u{200b}"))) == "adopted"
    expect name_of("s1") == "Remijia\u{200b} from kew/2"
  })
}

test "a ranking for a misspelled source or family is taken, and changes nothing else" {
  with_server(() => {
    set_up()
    _ = send("kew", submit("1", "s1.name=k"))
    since = end_of_news()
    expect send("ana", rank("kwe", 0)) == ok
    expect send("ana", rank("kew", 0, family: "Rubiacae")) == ok

    rankings = send("ana", `{"op":"rankings"}`)
    expect rankings.contains(`{"source":"kwe","rank":0}`)
    expect rankings.contains(`{"source":"kew","family":"Rubiacae","rank":0}`)
    expect end_of_news() == since and name_of("s1") == "k from kew/1"
  })
}

test "a confirmation that's sent again also covers a withdrawal that came in between" {
  with_server(() => {
    set_up()
    _ = send("kew", submit("1", "s1.name=a s1.place=b s1.date=1783"))
    _ = send("paris", submit("1", "s2.name=p", on: ["kew/1"]))
    for field in ["s1.name", "s1.place"] {
      _ = send("kew", withdraw("1", field))
      expect verdict_of("paris/1") == "held"
      expect send("paris", confirm("1")) == paris_adopted
    }
  })
}

test "a position past the end of the news is refused only until the news has grown that far" {
  with_server(() => {
    set_up()
    _ = send("kew", submit("1", "s1.name=a"))
    expect error_in(send("paris", get_news(after: 2))) == "bad_request"
    _ = send("kew", submit("2", "s2.name=b"))
    expect send("paris", get_news(after: 2)) == `{"news":[],"next":2,"more":false}`
  })
}
