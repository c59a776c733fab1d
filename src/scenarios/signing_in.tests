// LOGIN, and the groups and tokens that the server is started with.
import server/scenarios { checkpoint, write_bytes }
import ./steps {
  get_offer, nine, outcome, proton, restart, send, send_all, sign_in, submit, today, token_of,
  with_server,
}

with scenarios

// ## Signing in

test "a stranger's mistake closes the connection, and the lines after it aren't run" {
  (line, word) = each(("HELLO", "unknown"), ("TUBE a cdcl3", "login"), ("LOGIN guess", "token"))
  with_server(() => {
    reply = write_bytes("stranger", "{line}\nLOGIN {token_of("ames")}\n", 1s)
    expect reply.bytes().starts_with("ERR {word} ") and not reply.bytes().contains("OK")
    expect reply.is_closed()
  })
}

test "signing in again leaves nothing of the earlier group's rights or draft" {
  with_server(() => {
    _ = submit("facility", proton)
    send_all("facility", ["TUBE b cdcl3", "ADD proton", "OFFER"])
    sign_in("facility", "ames")
    expect outcome("facility", "CONFIRM") == "draft"
    expect outcome("facility", "CANCEL 1") == "foreign"
    expect outcome("facility", "CLOSE 2027-01-08T09:00 2027-01-08T10:00 fill") == "facility"
    expect not send("facility", "QUEUE").contains("tube=")
  })
}

test "a line that can't be parsed leaves the session and its offer, but a wrong token ends them" {
  with_server(at: nine, () => {
    _ = get_offer("ames", proton)
    expect outcome("ames", "LOGIN") == "usage"
    not_utf8 = concat(["TUBE ", [0xFF], " cdcl3\n"])
    expect write_bytes("ames", not_utf8, 1s).bytes().starts_with("ERR unknown ")
    expect send("ames", "CONFIRM") == "OK run 1 day {today("09:04", "09:10")}"

    reply = write_bytes("ames", "LOGIN guess\n", 1s)
    expect reply.bytes().starts_with("ERR token ") and reply.is_closed()
  })
}

// ## Groups and their tokens

test "the server doesn't start with a group's name that a reply couldn't show" {
  with_server(() => {
    since = checkpoint()
    restart(after: :sigterm, settings: ["TOKENS=Ames Lab:{token_of("ames")}"])
    expect since.exit_codes() == [0, 2]
  })
}

test "the server doesn't start with a token that has a tab or a line break in it" {
  blank = each("\t", "\n", "\r", "\u{c}")
  with_server(() => {
    since = checkpoint()
    restart(after: :sigterm, settings: ["TOKENS=ames:Horse{blank}LOGIN"])
    expect since.exit_codes() == [0, 2]
  })
}

test "a token can have spaces in it, which have to match exactly" {
  (line, reply) = each(
    ("LOGIN correct horse battery staple", "OK group ames"),
    ("LOGIN  correct horse battery staple ", "OK group ames"),
    ("LOGIN correct  horse battery staple", "ERR token that isn't a group's token"),
    ("LOGIN correct horse", "ERR token that isn't a group's token"),
    ("LOGIN", "ERR usage the command has the wrong arguments, which HELP lists"),
    ("LOGIN \t ", "ERR usage the command has the wrong arguments, which HELP lists"),
  )
  with_server(() => {
    restart(after: :sigterm, settings: ["TOKENS=ames:correct horse battery staple"])
    expect send("chemist", line) == reply
  })
}

test "a token of 1,018 bytes fits in a line, and a longer one doesn't" {
  (size, word) = each((1_018, "OK"), (1_019, "line"))
  ending = each("", "\r")
  with_server(() => {
    restart(after: :sigterm, settings: ["TOKENS=ames:{"x".repeat(size)}"])
    expect outcome("chemist", "LOGIN {"x".repeat(size)}{ending}") == word
  })
}

// ## Any token

table Blank  | text: Str {
  space      | " "
  two_spaces | "  "
  tab        | "\t"
  form_feed  | "\u{c}"
}

table TokenWord | text: Str {
  lower         | "horse"
  upper         | "Horse"
  command       | "LOGIN"
  symbols       | "#:=\\/+'"
  unicode       | "é\u{a0}"
}

// The server won't start with any other blank in a token.
data Token { first: TokenWord, rest: List<(Blank, TokenWord)> }
  where rest.size <= 5 and rest.all(((blank, _)) => blank is :space | :two_spaces)

fn Token.spelling(self) -> Text {
  "{@first.text}{@rest.map(((blank, word)) => "{blank.text}{word.text}").join("")}"
}

test "any token signs in, whatever blanks are around it, and nothing else does" (
  token: Token,
  guess: Token,
  indent: Blank?,
  gap: Blank,
  trail: Blank?,
) {
  with_server(() => {
    restart(after: :sigterm, settings: ["TOKENS=ames:{token.spelling()}"])
    for typed in [token, guess] {
      line = "{indent?.text else ""}login{gap.text}{typed.spelling()}{trail?.text else ""}"
      expect outcome("chemist", line) == if typed == token { "OK" } else { "token" }
    }
  })
}
