// TOKENS=group:token,… [TZ=zone] spectrometer --listen HOST:PORT [--data DIR]
//
// The sample queue of a shared magnetic resonance spectrometer. README.md describes the protocol.
import cli
import net
import system
import tasks
import zone
import server/config
import server/listener
import server/saved_state
import ./dialogue
import ./groups { Group }
import ./schedule
import ./state { database }
import ./talk
import ./timetable

// The functions that check who is calling are the only way to cancel or abort a run or change
// maintenance, and only a session calls them.
claim never uses schedule.Schedule.cancel except [state.State.cancel]
claim never uses timetable.Timetable.abort except [state.State.abort]
claim never uses schedule.Schedule.close except [state.State.close]
claim never uses schedule.Schedule.reopen except [state.State.reopen]

// Startup may plan the waiting runs again. Any other change comes from a session.
claim never uses saved_state.Database.change except [dialogue.Session.respond, dialogue.adopt_zone]
claim never uses state.State.confirm except [dialogue.Session.respond]
claim never uses state.State.cancel except [dialogue.Session.respond]
claim never uses state.State.abort except [dialogue.Session.respond]
claim never uses state.State.close except [dialogue.Session.respond]
claim never uses state.State.reopen except [dialogue.Session.respond]
claim never uses state.State.accept_date except [dialogue.Session.respond]

// Nobody is answered until the laboratory's time zone has been adopted.
claim before run_listener(_, settings) { dialogue.adopt_zone(settings.lab) returned _ }

// A session is only made for the group that its token has just named.
claim before dialogue.Session.new(group) inside talk.respond {
  last talk.sign_in returned named and named == group
}

data Options is cli.Cli {
  listen: net.Address,  // where chemists connect
  data: cli.File?,      // the folder that holds the queue (data by default)
}

fn read_tokens() -> config.Tokens {
  tokens = config.tokens_from_env("TOKENS")
  if tokens.names().any(name => Group.of(name) is none) {
    fail config.exit_error(2, "TOKENS: a group's name is 1 to 32 of a-z, 0-9 and -")
  }

  tokens
}

fn run_listener(address: net.Address, settings: talk.Settings) {
  has_listened = listener.serve(
    address.host,
    address.port,
    talk.options,
    port => Console.line("listening on {address.line_with_port(port)}"),
    connection => talk.handle_connection(edit connection, settings),
    talk.send_goodbye,
  )
  if not has_listened { tasks.quit(1) }
}

// The exit code is 2 for a bad setting, 3 if the data is in use, 4 if it's damaged, and 1 for any
// other failure.
fn main() {
  system.private_file_modes()  // so that this machine's other users can't read what it saves
  options = cli.read<Options>("spectrometer")
  lab = zone.local(system.time_zone()) catch e { fail config.exit_error(2, "{e}") }
  settings = talk.Settings { tokens: read_tokens(), lab }
  data: Path = options.data?.path() else "data"
  with saved_state.Store = database.open_in(data, saved_state.Options {}) {
    database.upkeep().run(() => {
      dialogue.adopt_zone(settings.lab)
      run_listener(options.listen, settings)
    })
  }
}
