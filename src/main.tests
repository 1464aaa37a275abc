// These tests run the real main on a simulated network, disk and clock.
import server/scenarios { power_loss, start, write_bytes }

with scenarios

fn with_server(scenario: fn()) {
  scenarios.run(main, settings: ["--listen", "127.0.0.1:8090"], scenario)
}

// Sends a request on the named connection, which stays open. Returns the reply, which is empty if
// there wasn't one.
fn send(connection: Str, request: Str) -> Text {
  write_bytes(connection, "{request}\n", 10s).bytes().utf8_lossy().trim_end()
}

const ok = `{"ok":true}`
const catalog = `{"op":"catalog","specimens":[{"id":"s1","family":"Rubiaceae","place":"Bogotá"}]}`
const show_specimen = `{"op":"specimen","specimen":"s1"}`

test "the catalog survives a power failure" {
  with_server(() => {
    expect send("before", show_specimen)
      == `{"error":"unknown_specimen","message":"s1 isn't in the catalog"}`
    expect send("before", catalog) == ok

    power_loss()
    start([])
    expect send("after", show_specimen)
      == `{"specimen":"s1","family":"Rubiaceae","place":{"value":"Bogotá","from":"label"}}`
  })
}

test "a malformed request is refused, and the connection stays open" {
  with_server(() => {
    for request in [
      "hello",
      `{"op":"burn"}`,
      catalog.replace("Rubiaceae", "rubiaceae"),
      catalog.replace("place", "plaec"),
      catalog.replace("place", "date"),
    ] {
      expect send("curator", request).starts_with(`{"error":"bad_request"`)
    }

    expect send("curator", catalog) == ok
  })
}
