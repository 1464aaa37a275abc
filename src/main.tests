// These tests run the real main on a simulated network, disk and clock.
import json
import tasks
import server/scenarios {
  checkpoint, close, power_loss, run_command, send_sigterm, set_disk_fault, start, wait,
  write_bytes,
}

with scenarios

const everyone = ["ana", "kew", "madrid", "paris"]

fn token(name: Str) -> Text { "{name}-0123456789abcdef" }

// Starts the server, and signs everyone in on a connection that has their name.
fn with_server(scenario: fn()) {
  curators = "CURATOR_TOKENS=ana:{token("ana")},luis:{token("luis")}"
  peers = "PEER_TOKENS=kew:{token("kew")},madrid:{token("madrid")},paris:{token("paris")}"
  scenarios.run(main, settings: ["--listen", "127.0.0.1:8090", "NO_TLS=1", curators, peers], () => {
    sign_everyone_in()
    scenario()
  })
}

fn hello(name: Str) -> Text { `{"op":"hello","token":"` + token(name) + `"}` }

fn sign_everyone_in() {
  for name in everyone {
    expect send(name, hello(name)).starts_with(`{"name":"` + name)
  }
}

fn reconnect_everyone() {
  for name in everyone { close(name) }
  sign_everyone_in()
}

// Sends a request on the named connection, which stays open. Returns the reply, which is empty if
// there wasn't one.
fn send(connection: Str, request: Str) -> Text {
  write_bytes(connection, "{request}\n", 10s).bytes().utf8_lossy().trim_end()
}

const ok = `{"ok":true}`
const catalog = `{"op":"catalog","specimens":[{"id":"s1","family":"Rubiaceae","place":"Bogotá"}]}`
const show_specimen = `{"op":"specimen","specimen":"s1"}`

test "the catalog survives a power failure" {
  with_server(() => {
    expect send("ana", show_specimen)
      == `{"error":"unknown_specimen","message":"s1 isn't in the catalog"}`
    expect send("ana", catalog) == ok

    power_loss()
    start([])
    reconnect_everyone()
    expect send("kew", show_specimen)
      == `{"specimen":"s1","family":"Rubiaceae","place":{"value":"Bogotá","from":"label"}}`
  })
}

test "a malformed request is refused, and the connection stays open" {
  with_server(() => {
    for request in [
      "hello",
      `{"op":"burn"}`,
      catalog.replace("Rubiaceae", "rubiaceae"),
      catalog.replace("place", "plaec"),
      catalog.replace("place", "date"),
    ] {
      expect send("ana", request).starts_with(`{"error":"bad_request"`)
    }

    expect send("ana", catalog) == ok
  })
}

test "a caller is told their name and role" {
  with_server(() => {
    expect send("a", hello("ana")) == `{"name":"ana","role":"curator"}`
    expect send("b", hello("kew")) == `{"name":"kew","role":"peer"}`
  })
}

test "a stranger is turned away, and the lines after their first aren't run" {
  with_server(() => {
    first_line: Text = each(hello("eve"), catalog, "")
    reply = write_bytes("stranger", "{first_line}\n{hello("ana")}\n{catalog}\n", 1s)
    expect reply.bytes().starts_with(`{"error":"bad_token"`) and reply.is_closed()
    expect send("ana", show_specimen).starts_with(`{"error":"unknown_specimen"`)
  })
}

test "a peer can't do the curator's work" {
  with_server(() => {
    for request in [
      catalog,
      `{"op":"rank","source":"kew","rank":100}`,
      `{"op":"unrank","source":"paris"}`,
      `{"op":"accept","batch":"kew/1"}`,
      `{"op":"reject","batch":"paris/1"}`,
      `{"op":"reopen","batch":"kew/1"}`,
      `{"op":"rankings"}`,
      `{"op":"held"}`,
    ] {
      expect send("kew", request).starts_with(`{"error":"forbidden"`)
    }
  })
}

test "the server won't start with a shared token or a malformed source" {
  peers: Text = each(
    "kew:{token("ana")}",
    "kew:{token("kew")},paris:{token("kew")}",
    "Kew/Gardens:{token("kew")}",
  )
  curators = "CURATOR_TOKENS=ana:{token("ana")}"
  scenarios.run(
    main,
    autostart: false,
    settings: ["NO_TLS=1", curators, "PEER_TOKENS={peers}"],
    () => { expect run_command("--listen 127.0.0.1:8090").exit_code == 2 },
  )
}

const submit =
  `{"op":"submit","id":"1","corrections":[{"specimen":"s1","field":"name","value":"Cinchona"}]}`

test "a batch belongs to the peer that sent it, and a curator can't send one" {
  with_server(() => {
    expect send("ana", catalog) == ok
    expect send("ana", submit).starts_with(`{"error":"forbidden"`)
    expect send("paris", submit.replace(`"1"`, `"kew/1"`)).starts_with(`{"error":"bad_request"`)
    expect send("paris", submit)
      == `{"batch":"paris/1","verdict":"rejected","reasons":[{"why":"untrusted","specimen":"s1","field":"name"}]}`
    expect send("kew", `{"op":"batch","batch":"kew/1"}`).starts_with(`{"error":"unknown_batch"`)
    expect send("kew", `{"op":"batch","batch":"paris/1"}`).contains(`"value":"Cinchona"`)
  })
}

// Catalogs a specimen, and ranks Kew and Paris.
fn prepare(kew: Int, paris: Int) {
  expect send("ana", catalog) == ok
  expect send("ana", `{"op":"rank","source":"kew","rank":` + "{kew}}") == ok
  expect send("ana", `{"op":"rank","source":"paris","family":"Rubiaceae","rank":` + "{paris}}")
    == ok
}

fn verdict_in(reply: Str) -> Text { json.parse(reply).at("verdict").text() }

fn verdict_of(batch: Str) -> Text {
  verdict_in(send("ana", `{"op":"batch","batch":"` + batch + `"}`))
}

test "a peer is told what was adopted, and why not" {
  with_server(() => {
    prepare(kew: 9, paris: 5)
    expect send("kew", submit) == `{"batch":"kew/1","verdict":"adopted","reasons":[]}`
    expect send("paris", submit.replace("Cinchona", "Ladenbergia"))
      == `{"batch":"paris/1","verdict":"rejected","reasons":`
        + `[{"why":"outranked","other":"kew/1","specimen":"s1","field":"name"}]}`
    expect send("paris", `{"op":"trace","specimen":"s1","field":"name"}`)
      .starts_with(`{"current":{"value":"Cinchona","from":"kew/1"},"history":[{"batch":"kew/1"`)

    expect send("ana", `{"op":"unrank","source":"kew"}`) == ok
    expect send("kew", show_specimen).contains(`"name":{"value":"Ladenbergia","from":"paris/1"}`)
  })
}

test "when equals contradict each other at once, both end up held" {
  with_server(() => {
    prepare(kew: 5, paris: 5)
    replies = simulate(
      only: [],
      () => tasks.map(["kew", "paris"], name => send(name, submit.replace("Cinchona", name))),
    )
    expect replies.map(reply => verdict_in(reply)).sorted() == ["adopted", "held"]
    expect verdict_of("kew/1") == "held" and verdict_of("paris/1") == "held"
    expect not send("ana", show_specimen).contains(`"name"`)
  })
}

test "when a peer sends two batches under one id at once, only one is taken" {
  with_server(() => {
    prepare(kew: 5, paris: 5)
    _ = send("kew-too", hello("kew"))
    replies = simulate(
      only: [],
      () => tasks.map(["kew", "kew-too"], name => send(name, submit.replace("Cinchona", name))),
    )
    expect replies.count(reply => reply.contains("adopted")) == 1
    expect replies.count(reply => reply.contains("id_in_use")) == 1
  })
}

// This runs many times, with a crash, a power loss or a bad disk at each write and sync in turn.
test "whatever fails, a batch takes effect whole or not at all, and a confirmed one is kept" {
  with_server(() => {
    prepare(kew: 9, paris: 5)
    expect verdict_in(send("paris", submit)) == "adopted"
    rival =
      `{"op":"submit","id":"1","corrections":[{"specimen":"s1","field":"name","value":"Remijia"},`
        + `{"specimen":"s1","field":"date","value":"1940"}]}`
    reply = simulate(() => send("kew", rival))

    // A save that outlives its connection could otherwise finish between the two reads below.
    wait(1m)
    reconnect_everyone()
    shown = send("ana", show_specimen)
    was_saved = shown.count(`"from":"kew/1"`) == 2 and verdict_of("paris/1") == "rejected"
    was_dropped = not shown.contains("kew/1") and verdict_of("paris/1") == "adopted"
    expect (was_saved and not reply.contains("unavailable"))
      or (was_dropped and not reply.contains("adopted"))
    expect verdict_in(send("kew", rival)) == "adopted"
  })
}

// Leaves kew/1 and paris/1 held.
fn make_tie() {
  prepare(kew: 5, paris: 5)
  for name in ["kew", "paris"] { _ = send(name, submit.replace("Cinchona", name)) }
}

fn rule(op: Str, batch: Str) -> Text { json.object().put("op", op).put("batch", batch).finish() }

test "a ruling ends a tie, is signed, and can be taken back" {
  with_server(() => {
    make_tie()
    expect send("ana", rule("accept", "paris/1")) == `{"accepted":["paris/1"]}`
    expect send("kew", show_specimen).contains(`"name":{"value":"paris","from":"paris/1"}`)
    expect send("kew", rule("batch", "paris/1"))
      .contains(`"ruling":{"decision":"accepted","curator":"ana"`)

    expect send("ana", rule("reopen", "paris/1")) == ok
    expect verdict_of("kew/1") == "held" and verdict_of("paris/1") == "held"

    expect send("ana", rule("reject", "paris/1")) == ok
    expect verdict_of("kew/1") == "adopted"
    expect send("paris", rule("batch", "paris/1")).contains(`"reasons":[{"why":"ruled_out"}]`)
  })
}

test "when curators accept both sides of a tie at once, one is refused and leaves no mark" {
  with_server(() => {
    make_tie()
    _ = send("luis", hello("luis"))
    (first, second) = simulate(
      only: [],
      () => tasks.all(
        () => send("ana", rule("accept", "kew/1")),
        () => send("luis", rule("accept", "paris/1")),
      ),
    )
    expect first.contains("blocked") != second.contains("blocked")

    (winner, loser) = if second.contains("blocked") {
      ("kew/1", "paris/1")
    } else {
      ("paris/1", "kew/1")
    }

    expect verdict_of(winner) == "adopted" and verdict_of(loser) == "rejected"
    expect not send("ana", rule("batch", loser)).contains("ruling")
  })
}

// A batch that names one specimen.
fn naming(id: Str, specimen: Str, name: Str, builds_on: Str = "[]") -> Text {
  submit
    .replace(`"1"`, `"` + id + `","builds_on":` + builds_on)
    .replace("s1", specimen)
    .replace("Cinchona", name)
}

// Leaves paris/2, which builds on paris/1, tied with madrid/1.
fn make_tie_on_a_base() {
  prepare(kew: 9, paris: 5)
  expect send("ana", catalog.replace("s1", "s2")) == ok
  expect send("ana", `{"op":"rank","source":"madrid","rank":5}`) == ok
  _ = send("paris", naming("1", "s1", "a"))
  _ = send("paris", naming("2", "s2", "b", `["paris/1"]`))
  expect verdict_in(send("madrid", naming("1", "s2", "c"))) == "held"
}

test "a peer can't overturn an accept by disputing its base, even after a restart" {
  with_server(() => {
    make_tie_on_a_base()
    expect send("ana", rule("accept", "paris/2")) == `{"accepted":["paris/2"]}`
    held = `{"batch":"kew/1","verdict":"held","reasons":`
      + `[{"why":"upsets_accepted","other":"paris/1","specimen":"s1","field":"name"}]}`
    for _ in 0..2 {
      expect send("kew", naming("1", "s1", "k")) == held
      expect send("ana", `{"op":"held"}`) == `{"held":[` + held + "]}"
      expect ["paris/1", "paris/2", "madrid/1"].map(it => verdict_of(it))
        == ["adopted", "adopted", "rejected"]
      expect send("kew", show_specimen).contains(`"name":{"value":"a","from":"paris/1"}`)
      expect send("kew", show_specimen.replace("s1", "s2"))
        .contains(`"name":{"value":"b","from":"paris/2"}`)
      expect not send("kew", rule("batch", "paris/1")).contains("ruling")

      power_loss()
      start([])
      reconnect_everyone()
    }
  })
}

test "an accept sticks whether it comes just before or just after a rival to its base" {
  with_server(() => {
    make_tie_on_a_base()
    (accepted, _) = simulate(
      only: [],
      () => tasks.all(
        () => send("ana", rule("accept", "paris/2")),
        () => send("kew", naming("1", "s1", "k")),
      ),
    )
    expect verdict_of("paris/2") == "adopted" and verdict_of("madrid/1") == "rejected"
    expect verdict_of("kew/1") == if accepted.contains("paris/1") { "rejected" } else { "held" }
  })
}

test "a peer can't overturn a reject by sending the same value under a new id" {
  with_server(() => {
    prepare(kew: 9, paris: 5)
    _ = send("paris", naming("1", "s1", "a"))
    expect send("ana", rule("reject", "paris/1")) == ok
    expect send("paris", naming("2", "s1", "a"))
      == `{"batch":"paris/2","verdict":"held","reasons":`
        + `[{"why":"repeats_ruled_out","other":"paris/1","specimen":"s1","field":"name"}]}`
  })
}

fn withdrawing(specimens: Str) -> Text {
  cells = specimens.words().map(it => `{"specimen":"` + it + `","field":"name"}`)
  `{"op":"withdraw","id":"1","corrections":[` + cells.join(",") + "]}"
}

const confirm = `{"op":"confirm","id":"1"}`

const two_names =
  `{"op":"submit","id":"1","corrections":[{"specimen":"s1","field":"name","value":"a"},`
    + `{"specimen":"s2","field":"name","value":"b"}]}`

const paris_adopted = `{"batch":"paris/1","verdict":"adopted","reasons":[]}`

// Catalogs s1 to s3, ranks Madrid with Paris, and has Paris name the first two.
fn send_two_names() {
  prepare(kew: 9, paris: 5)
  for id in ["s2", "s3"] { expect send("ana", catalog.replace("s1", id)) == ok }
  expect send("ana", `{"op":"rank","source":"madrid","rank":5}`) == ok
  expect send("paris", two_names) == paris_adopted
}

fn end_of_news() -> Int { json.parse(send("ana", `{"op":"news"}`)).at("next").int() }

fn news_after(position: Int) -> Text {
  json.parse(send("ana", `{"op":"news","after":` + "{position}}")).at("news").json()
}

fn name_of(specimen: Str) -> Text {
  reply = json.parse(send("kew", show_specimen.replace("s1", specimen)))
  reply.at("name").at("value").opt_text() else "none"
}

test "a peer gives way on one field, which it can safely say again, even after a restart" {
  with_server(() => {
    send_two_names()
    _ = send("paris", naming("2", "s3", "c", `["paris/1"]`))
    expect verdict_in(send("madrid", naming("1", "s1", "m"))) == "held"
    since = end_of_news()
    expect send("paris", withdrawing("s1")) == paris_adopted
    end = end_of_news()
    for _ in 0..2 {
      expect news_after(since)
        == `[{"batch":"paris/1","verdict":"adopted","withdrawn":1},`
          + `{"batch":"paris/2","verdict":"adopted"},{"batch":"madrid/1","verdict":"adopted"}]`
      expect ["s1", "s2", "s3"].map(it => name_of(it)) == ["m", "b", "c"]
      expect send("kew", `{"op":"trace","specimen":"s1","field":"name"}`)
        .contains(`{"batch":"paris/1","value":"a","verdict":"withdrawn"`)
      for again in [withdrawing("s1"), two_names, confirm] {
        expect send("paris", again) == paris_adopted
      }

      expect end_of_news() == end

      power_loss()
      start([])
      reconnect_everyone()
    }

    expect send("paris", `{"op":"withdraw","id":"1"}`)
      == `{"batch":"paris/1","verdict":"rejected","reasons":[{"why":"withdrawn"}]}`
  })
}

test "a hold for a changed base outlasts a restart, and so does its confirmation" {
  with_server(() => {
    send_two_names()
    _ = send("madrid", naming("1", "s3", "c", `["paris/1"]`))
    expect send("paris", withdrawing("s1")) == paris_adopted
    power_loss()
    start([])
    reconnect_everyone()
    expect send("ana", `{"op":"held"}`)
      == `{"held":[{"batch":"madrid/1","verdict":"held",`
        + `"reasons":[{"why":"base_changed","other":"paris/1"}]}]}`
    expect send("madrid", confirm) == `{"batch":"madrid/1","verdict":"adopted","reasons":[]}`

    power_loss()
    start([])
    reconnect_everyone()
    expect send("ana", `{"op":"rank","source":"madrid","rank":6}`) == ok
    expect verdict_of("madrid/1") == "adopted"
  })
}

fn error_in(reply: Str) -> Text { json.parse(reply).at("error").text() }

test "only a batch's own source can withdraw or confirm, and a refusal withdraws nothing" {
  with_server(() => {
    send_two_names()
    since = end_of_news()
    for request in [withdrawing("s1"), confirm] {
      expect error_in(send("ana", request)) == "forbidden"
      expect error_in(send("madrid", request)) == "unknown_batch"
      expect error_in(send("madrid", request.replace(`"1"`, `"paris/1"`))) == "bad_request"
    }

    expect error_in(send("paris", withdrawing(each("s1 s3", "s1 s9")))) == "unknown_correction"
    for name in ["ana", "paris"] {
      expect error_in(send(name, withdrawing(""))) == "bad_request"
    }

    expect name_of("s1") == "a" and end_of_news() == since
  })
}

test "when a withdrawal and an accept come at once, the accepted batch never changes" {
  with_server(() => {
    send_two_names()
    _ = send("madrid", naming("1", "s3", "c", `["paris/1"]`))
    (_, reply) = simulate(
      only: [],
      () => tasks.all(
        () => send("ana", rule("accept", "madrid/1")),
        () => send("paris", withdrawing("s1")),
      ),
    )
    expect verdict_of("madrid/1") == "adopted"
    expect name_of("s1") == if reply == paris_adopted { "none" } else { "a" }
    expect reply == paris_adopted or error_in(reply) == "blocked"
  })
}

test "a batch that's sent during a withdrawal from its base is held just if it came first" {
  with_server(() => {
    send_two_names()
    since = end_of_news()
    _ = simulate(
      only: [],
      () => tasks.all(
        () => send("madrid", naming("1", "s3", "c", `["paris/1"]`)),
        () => send("paris", withdrawing("s1")),
      ),
    )

    // If it came first, it took a place in the news before the withdrawal, and another after.
    came_first = end_of_news() == since + 3
    expect verdict_of("madrid/1") == if came_first { "held" } else { "adopted" }
  })
}

test "whatever fails, a withdrawal and its holds take effect together or not at all" {
  with_server(() => {
    send_two_names()
    _ = send("madrid", naming("1", "s3", "c", `["paris/1"]`))
    reply = simulate(() => send("paris", withdrawing("s1")))

    wait(1m)
    reconnect_everyone()
    was_saved = name_of("s1") == "none" and verdict_of("madrid/1") == "held"
    was_dropped = name_of("s1") == "a" and verdict_of("madrid/1") == "adopted"
    expect (was_saved and not reply.contains("unavailable"))
      or (was_dropped and not reply.contains("adopted"))
    expect send("paris", withdrawing("s1")) == paris_adopted and verdict_of("madrid/1") == "held"
  })
}

fn about_field(op: Str, specimen: Str, field: Str = "name") -> Text {
  json.object().put("op", op).put("specimen", specimen).put("field", field).finish()
}

// Catalogs s1 and s2 with the name "label", and ranks Kew over Paris.
fn prepare_labels() {
  prepare(kew: 9, paris: 5)
  labeled = catalog.replace(`"place":"Bogotá"`, `"name":"label"`)
  for id in ["s1", "s2"] { expect send("ana", labeled.replace("s1", id)) == ok }
}

const unlocked_s1 = `{"specimen":"s1","family":"Rubiaceae","name":{"value":"label","from":"label"}}`

fn locked_s1(fields: Str) -> Text { unlocked_s1.replace("}}", `},"locked":` + fields + "}") }

test "everyone sees which fields are locked, even after a restart, and it's no news" {
  with_server(() => {
    prepare_labels()
    for field in ["date", "name", "name"] {
      expect send("ana", about_field("lock", "s1", field)) == ok
    }

    for _ in 0..2 {
      expect send("kew", show_specimen) == locked_s1(`["name","date"]`)
      expect send("kew", show_specimen.replace("s1", "s2")) == unlocked_s1.replace("s1", "s2")

      power_loss()
      start([])
      reconnect_everyone()
    }

    expect send("ana", about_field("lock", "s1", "place")) == ok
    expect send("ana", show_specimen) == locked_s1(`["name","place","date"]`)
    for field in ["date", "name", "name", "place"] {
      expect send("ana", about_field("unlock", "s1", field)) == ok
    }

    expect send("kew", show_specimen) == unlocked_s1
    expect end_of_news() == 0
  })
}

test "a peer is told of a lock, may correct the other fields, and gets in once it's lifted" {
  with_server(() => {
    prepare_labels()
    expect send("ana", about_field("lock", "s1")) == ok
    expect send("kew", naming("1", "s1", "k"))
      == `{"batch":"kew/1","verdict":"rejected","reasons":[{"why":"locked","specimen":"s1","field":"name"}]}`
    expect send("kew", show_specimen) == locked_s1(`["name"]`)
    expect send("kew", about_field("trace", "s1"))
      .contains(`{"batch":"kew/1","value":"k","verdict":"rejected"`)
    expect error_in(send("ana", rule("accept", "kew/1"))) == "blocked"
    expect not send("ana", rule("batch", "kew/1")).contains("ruling")
    expect send("paris", naming("1", "s1", "Mariquita").replace("name", "place")) == paris_adopted

    since = end_of_news()
    expect send("ana", about_field("unlock", "s1")) == ok
    expect news_after(since) == `[{"batch":"kew/1","verdict":"adopted"}]`
    expect name_of("s1") == "k"
  })
}

test "only a curator can lock or unlock, and only a field of a specimen in the catalog" {
  with_server(() => {
    prepare_labels()
    expect send("ana", about_field("lock", "s1")) == ok
    for op in ["lock", "unlock"] {
      for id in ["s1", "s2", "s9"] {
        expect error_in(send("kew", about_field(op, id))) == "forbidden"
        for name in ["ana", "kew"] {
          expect error_in(send(name, about_field(op, id, "family"))) == "bad_request"
        }
      }

      expect error_in(send("ana", about_field(op, "s9"))) == "unknown_specimen"
    }

    expect send("kew", show_specimen) == locked_s1(`["name"]`)
    expect not send("kew", show_specimen.replace("s1", "s2")).contains("locked")
  })
}

test "a lock holds whether it comes just before or just after a batch and its accept" {
  with_server(() => {
    prepare_labels()
    _ = send("luis", hello("luis"))
    _ = simulate(
      only: [],
      () => tasks.all(
        () => send("ana", about_field("lock", "s1")),
        () => send("kew", naming("1", "s1", "k")),
        () => send("luis", rule("accept", "kew/1")),
      ),
    )
    expect verdict_of("kew/1") == "rejected" and send("kew", show_specimen) == locked_s1(`["name"]`)
  })
}

test "whatever fails, a lock and its rejections take effect together or not at all" {
  with_server(() => {
    prepare_labels()
    _ = send("kew", naming("1", "s1", "k"))
    reply = simulate(() => send("ana", about_field("lock", "s1")))

    wait(1m)
    reconnect_everyone()
    shown = send("kew", show_specimen)
    was_saved = shown == locked_s1(`["name"]`) and verdict_of("kew/1") == "rejected"
    was_dropped = not shown.contains("locked") and verdict_of("kew/1") == "adopted"
    expect (was_saved and not reply.contains("unavailable")) or (was_dropped and reply != ok)
  })
}

// Catalogs each of these entries, whose fields are written as in "id=t date=1783".
fn cataloguing(entries: [Str], family: Str = "Rubiaceae") -> Text {
  objects = entries.map(entry => {
    members = entry.words().map(word => `"` + word.replace("=", `":"`) + `"`)
    `{"family":"` + family + `",` + members.join(",") + "}"
  })

  `{"op":"catalog","specimens":[` + objects.join(",") + "]}"
}

const show_t = `{"op":"specimen","specimen":"t"}`

test "a catalog that would erase a locked value is refused whole" {
  with_server(() => {
    prepare_labels()
    expect send("ana", cataloguing(["id=t date=1783"])) == ok
    expect send("ana", about_field("lock", "t", "date")) == ok
    agreeing =
      `{"op":"submit","id":"1","corrections":[{"specimen":"s2","field":"name","value":"k"},`
        + `{"specimen":"t","field":"date","value":"1783"}]}`
    expect verdict_in(send("kew", agreeing)) == "adopted"
    since = end_of_news()

    refiling = cataloguing(["id=u", "id=t"], "Poaceae")
    for request in [refiling, refiling.replace(`"t"`, `"t","date":null`)] {
      expect send("ana", request)
        == `{"error":"blocked","message":"the date of t is locked, so give it a value or unlock it"}`
    }

    expect error_in(send("kew", refiling)) == "forbidden"
    expect error_in(send("ana", cataloguing(["id=t", "id=u date=spring"]))) == "bad_request"

    expect error_in(send("ana", show_specimen.replace("s1", "u"))) == "unknown_specimen"
    expect send("ana", show_t)
      == `{"specimen":"t","family":"Rubiaceae","date":{"value":"1783","from":"kew/1"},"locked":["date"]}`
    expect name_of("s2") == "k" and end_of_news() == since
  })
}

test "a locked value can be replaced by a specimen's last entry, or emptied once it's unlocked" {
  with_server(() => {
    expect send("ana", cataloguing(["id=t date=1783"])) == ok
    for field in ["date", "place"] { expect send("ana", about_field("lock", "t", field)) == ok }
    expect error_in(send("ana", cataloguing(["id=t date=1784", "id=t"]))) == "blocked"
    expect send("ana", cataloguing(["id=t", "id=t date=1784"])) == ok
    expect send("ana", show_t).contains(`"date":{"value":"1784","from":"label"}`)

    expect send("ana", about_field("unlock", "t", "date")) == ok
    expect send("ana", cataloguing(["id=t"])) == ok
    expect send("ana", show_t) == `{"specimen":"t","family":"Rubiaceae","locked":["place"]}`
  })
}

test "the curator can list the rankings and what's held" {
  with_server(() => {
    make_tie()
    expect send("ana", `{"op":"rankings"}`)
      == `{"rankings":[{"source":"kew","rank":5},{"source":"paris","family":"Rubiaceae","rank":5}]}`
    expect send("ana", `{"op":"held","after":"kew/1"}`)
      == `{"held":[{"batch":"paris/1","verdict":"held","reasons":`
        + `[{"why":"tied","other":"kew/1","specimen":"s1","field":"name"}]}]}`
  })
}

fn receive(connection: Str) -> Text {
  write_bytes(connection, "", 1s).bytes().utf8_lossy().trim_end()
}

test "a follower is told when its batch is beaten, until its next request" {
  with_server(() => {
    prepare(kew: 9, paris: 5)
    _ = send("paris", submit)
    expect send("paris", `{"op":"follow"}`)
      == `{"news":[{"batch":"paris/1","verdict":"adopted"}],"next":1,"more":false}`
    expect send("ana", catalog) == ok
    expect receive("paris") == ""

    _ = send("kew", submit.replace("Cinchona", "Remijia"))
    beaten = `{"news":[{"batch":"paris/1","verdict":"rejected"},`
      + `{"batch":"kew/1","verdict":"adopted"}],"next":3,"more":false}`
    expect receive("paris") == beaten

    expect send("paris", `{"op":"news","after":1}`) == beaten
    expect send("ana", rule("reject", "kew/1")) == ok
    expect receive("paris") == ""
  })
}

// Sends a request, and doesn't wait for its reply.
fn post(connection: Str, request: Str) { _ = write_bytes(connection, "{request}\n", 1ms) }

// A write by Ana or Paris that puts one of Paris's batches in the news.
fn write_for(name: Str) -> Text {
  if name == "ana" { rule("reject", "paris/1") } else { submit.replace(`"1"`, `"2"`) }
}

test "a write waits for just one of a peer's, however many it sends, and all of those are taken" {
  (connections, each_sends) = (each(1, 3, 20), each(1, 2))
  (other, batch): (Text, Text) = each(("ana", "paris/1"), ("paris", "paris/2"))
  with_server(() => {
    prepare(kew: each(0, 9), paris: 5)
    _ = send("paris", submit)
    for at in 0..connections { _ = send("kew-{at}", hello("kew")) }
    since = json.parse(send("ana", `{"op":"news"}`)).at("next").int()

    set_disk_fault(:slow(1s))
    for at in 0..connections {
      for turn in 0..each_sends {
        field = if turn == 0 { "name" } else { "place" }
        post("kew-{at}", submit.replace(`"1"`, `"` + "{at}-{turn}" + `"`).replace("name", field))
      }
    }

    post(other, write_for(other))
    wait(2m)
    _ = receive(other)
    news = send("ana", `{"op":"news","after":` + "{since}}")
    (earlier, later) = news.cut_text(batch)
    expect later is not none and earlier.count("kew/") <= 1
    expect news.count("kew/") == connections * each_sends
  })
}

test "a shutdown doesn't wait for an idle caller or a follower" {
  with_server(() => {
    _ = send("kew", `{"op":"follow"}`)
    since = checkpoint()
    send_sigterm()
    expect since.exit_codes() == [0]
    expect checkpoint().at - since.at < 1_000
  })
}

test "the server won't take tokens in the clear unless it's told to" {
  curators = "CURATOR_TOKENS=ana:{token("ana")}"
  scenarios.run(
    main,
    autostart: false,
    settings: [curators, "PEER_TOKENS=kew:{token("kew")}"],
    () => {
      outcome = run_command("--listen 127.0.0.1:8090")
      expect outcome.exit_code == 2 and outcome.stderr.contains("TLS_CERT")
    },
  )
}

// Runs a server whose tokens are short enough that guessing them is limited.
fn with_short_tokens(scenario: fn()) {
  (curators, peers) = ("CURATOR_TOKENS=ana:short-ana", "PEER_TOKENS=kew:short-kew")
  scenarios.run(
    main,
    settings: ["--listen", "127.0.0.1:8090", "NO_TLS=1", curators, peers],
    scenario,
  )
}

// Signs in from a public address. The listener asks for that twice, and the sign-in once.
fn call_as(name: Str) -> Text {
  for _ in 0..3 {
    Net.peer_key.answer_next(net.PeerKey { network: 7, subnet: 7, is_public: true })
  }

  reply = send("caller", `{"op":"hello","token":"short-` + name + `"}`)
  close("caller")
  reply
}

test "only wrong tokens count against an address, and each counts once" {
  (name, wrong_tries): (Text, Int) = (each("ana", "kew"), each(0, 29))
  with_short_tokens(() => {
    for _ in 0..wrong_tries { expect call_as("eve").starts_with(`{"error":"bad_token"`) }
    for _ in 0..60 { expect call_as(name).starts_with(`{"name":"` + name) }

    // Guessing is still slowed down.
    for _ in 0..60 { _ = call_as("eve") }
    expect [call_as("eve"), call_as("eve")].any(it => it.starts_with(`{"error":"unavailable"`))
  })
}
