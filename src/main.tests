// These tests run the real main on a simulated network, disk and clock.
import server/scenarios { checkpoint, power_loss, send_sigterm, start, write_bytes }

with scenarios

fn with_server(scenario: fn()) {
  scenarios.run(main, settings: ["--listen", "127.0.0.1:8090"], scenario)
}

// Sends a request on the named connection, which stays open. Returns the reply, which is empty if
// there wasn't one.
fn send(connection: Str, request: Str) -> Text {
  write_bytes(connection, "{request}\n", 10s).bytes().utf8_lossy().trim_end()
}

test "a tube is saved" {
  with_server(() => {
    expect send("before", "TUBE a-1 cdcl3") == "OK run 1"
    expect send("before", "TUBE a-2 tea") == "ERR solvent there is no such solvent"
    power_loss()
    start([])
    expect send("after", "tube a-2 DMSO") == "OK run 2"
  })
}

test "a line that isn't a command closes the connection, and the lines after it aren't run" {
  with_server(() => {
    reply = write_bytes("stranger", "HELLO\nTUBE a cdcl3\n", 1s)
    expect reply.bytes() == "ERR unknown there is no such command\n"
    expect reply.is_closed()
  })
}

test "a line that's too long closes the connection" {
  with_server(() => {
    reply = write_bytes("stranger", "TUBE {"a".repeat(2_000)} cdcl3\n", 1s)
    expect reply.bytes() == "ERR line the line is too long\n"
    expect reply.is_closed()
  })
}

test "a shutdown doesn't wait for an idle caller" {
  with_server(() => {
    expect send("idle", "TUBE a cdcl3") == "OK run 1"
    since = checkpoint()
    send_sigterm()
    expect since.exit_codes() == [0]
    expect checkpoint().at - since.at < 1_000
  })
}
