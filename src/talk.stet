// Handles one connection. A change gets its reply only once it's safely on disk.
import error
import net
import tasks
import server/listener
import server/rules
import ./protocol
import ./refusal { Refusal }
import ./samples { Sample }
import ./state { database }

const max_line_size = 1_024

pub const options: listener.Options = listener.Options {
  idle_timeout: 15m,  // A chemist may be typing by hand.
  request_read_timeout: 60s,
  shutdown_timeout: 4s,
}

pub fn handle_connection(edit connection: listener.Connection) {
  loop {
    connection.mark_idle()  // A shutdown doesn't wait for a connection that is between requests.
    line = connection.read_line(max_line_size)
    reply = respond(line) catch e {
      match e {
        // The caller may be speaking another protocol, so its later lines mustn't run as commands.
        Refusal(:unknown) => return connection.send("{refusal_line(:unknown)}\n")
        Refusal(reason) => refusal_line(reason)
        error.Error(failure) => {
          Log.line("can't save a change: {failure}")
          return connection.send("ERR down the change may or may not have been saved\n")
        }
      }
    }

    connection.send("{reply}\n")
  }
}

fn refusal_line(reason: Refusal) -> Text { "ERR {reason.name} {reason.explanation}" }

fn respond(line: [u8]) -> Text {
  match protocol.parse(line) {
    :tube(label, solvent) => {
      id = database.change(rules.no_caller(), (state, _) => state.submit(Sample { label, solvent }))
      "OK run {id}"
    }
  }
}

pub fn send_goodbye(socket: net.Conn, reason: listener.EndReason) {
  match reason {
    :full => _ = Net.write(socket, "ERR busy the server has too many callers\n")
    :too_long => _ = Net.write(socket, "ERR line the line is too long\n")
    :draining | :idle | :stopped(_) | :closed | :aborted => {}
  }
}
