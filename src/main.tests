// How long a connection lasts. The server's other scenario tests are in scenarios/, by subject.
import server/scenarios { checkpoint, send_sigterm, wait, write_bytes }
import ./scenarios/steps { send, send_all, sign_in, token_of, with_server }

with scenarios

test "a chemist's typing mistake leaves the connection open, until QUIT" {
  with_server(() => {
    expect send("chemist", "help\r").contains("\nLOGIN token ")
    sign_in("chemist", "ames")
    expect send("chemist", "TUEB a cdcl3") == "ERR unknown there is no such command"
    expect send("chemist", "TUBE a").starts_with("ERR usage ")
    reply = write_bytes("chemist", "QUIT\n", 1s)
    expect reply.bytes() == "OK goodbye\n" and reply.is_closed()
  })
}

test "a chemist who pauses in the middle of a line keeps the draft" {
  with_server(() => {
    sign_in("chemist", "ames")
    send_all("chemist", ["TUBE a cdcl3", "ADD proton"])
    _ = write_bytes("chemist", "SET 1 scans ", 1s)
    wait(2m)
    expect send("chemist", "32").contains(" scans=32 ")
  })
}

test "wherever a caller falls silent, the connection lasts for 15 minutes and no longer" {
  (earlier, line, reply) = each(
    (List<Text>(), "LOGIN {token_of("ames")}", "OK group ames"),
    (["LOGIN {token_of("ames")}", "TUBE a cdcl3"], "DRAFT", "OK 3 lines\ntube a cdcl3\n"),
  )
  typed = each(0, 1, line.size)
  is_in_time = each(true, false)
  with_server(() => {
    send_all("chemist", earlier)
    _ = write_bytes("chemist", line[..typed], 1s)
    wait(if is_in_time { 15m - 5s } else { 15m + 5s }, jumps: 10)
    expect write_bytes("chemist", "", 1s).is_closed() == not is_in_time
    if is_in_time { expect send("chemist", line[typed..]).starts_with(reply) }
  })
}

test "a line that's too long closes the connection" {
  with_server(() => {
    reply = write_bytes("stranger", "TUBE {"a".repeat(2_000)} cdcl3\n", 1s)
    expect reply.bytes() == "ERR line the line is too long\n"
    expect reply.is_closed()
  })
}

test "a shutdown doesn't wait for an idle caller" {
  with_server(() => {
    sign_in("idle", "ames")
    since = checkpoint()
    send_sigterm()
    expect since.exit_codes() == [0]
    expect checkpoint().at - since.at < 1_000
  })
}
