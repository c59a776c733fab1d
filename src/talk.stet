// Handles one connection. A change gets its reply only once it's safely on disk.
import error
import net
import zone { Zone }
import server/auth_throttle
import server/config
import server/listener
import ./dialogue { Session }
import ./groups { Group }
import ./protocol
import ./refusal { Refusal }
import ./replies

const max_line_size = 1_024

// A chemist may be typing by hand, and can pause within a line as well as between lines.
const patience = 15m

pub const options: listener.Options = listener.Options {
  idle_timeout: patience,
  request_read_timeout: patience,
  shutdown_timeout: 4s,
  memory_per_connection: 1 << 20,  // This holds a listing of the longest queue.
}

pub data Settings { tokens: config.Tokens, lab: Zone }

type Reply = carry_on(Text) | hang_up(Text)

pub fn handle_connection(edit connection: listener.Connection, settings: Settings) {
  var session: Session? = none
  loop {
    connection.mark_idle()  // A shutdown doesn't wait for a connection that is between requests.
    line = connection.read_line(max_line_size)
    match respond(edit session, line, connection.socket, settings) {
      :carry_on(text) => connection.send("{text}\n")
      :hang_up(text) => return connection.send("{text}\n")
    }
  }
}

fn respond(edit session: Session?, line: [u8], socket: net.Conn, settings: Settings) -> Reply {
  {
    match protocol.parse(line, settings.lab) {
      :help => Reply.carry_on(replies.help())
      :quit => Reply.hang_up("OK goodbye")
      :login(token) => {
        session = none
        group = sign_in(socket, token, settings.tokens)
        session = Session(group)
        Reply.carry_on("OK group {group}")
      }
      :request(request) => {
        edit signed_in = session else fail Refusal.login
        Reply.carry_on(signed_in.respond(request, settings.lab))
      }
    }
  } catch e {
    match e {
      // A stranger may be guessing tokens, or speaking another protocol.
      Refusal(why) if session is none => :hang_up(replies.refused(why))
      Refusal(why) => :carry_on(replies.refused(why))
      error.Error(failure) => {
        Log.line("can't save a change: {failure}")
        :hang_up("ERR down the change may or may not have been saved")
      }
    }
  }
}

fn sign_in(socket: net.Conn, token: Str, tokens: config.Tokens) -> Group {
  match auth_throttle.verify_token_text(socket, token, tokens) {
    :valid(name) => Group.of(name) else panic("main has checked each group's name")
    :invalid => fail Refusal.token
    :try_later => fail Refusal.later
  }
}

pub fn send_goodbye(socket: net.Conn, reason: listener.EndReason) {
  match reason {
    :full => _ = Net.write(socket, "ERR busy the server has too many callers\n")
    :too_long => _ = Net.write(socket, "ERR line the line is too long\n")
    :draining | :idle | :stopped(_) | :closed | :aborted => {}
  }
}
