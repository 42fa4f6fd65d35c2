// Handles one connection: it reads each line, runs it, and sends the reply.
import error
import net
import scan
import tasks
import server/listener
import ./commands
import ./protocol { UnknownCommand }
import ./refusal { CircularProof, NotStanding, Refusal }
import ./sessions { Session }

// The largest statement fits in this, even if every name in it is as long as a name can be.
const max_line_bytes = 512 << 10

pub const options: listener.Options = listener.Options {
  idle_timeout: 8h,  // A derivation ends with its connection, and people stop to think.
  request_read_timeout: 1m,
  shutdown_timeout: 4s,
  files_per_connection: 0,
  // This is generous for most sessions, though the largest take more.
  memory_per_connection: 1 << 20,
}

pub fn handle_connection(edit connection: listener.Connection) {
  var session: Session? = none
  loop {
    connection.mark_idle()  // A shutdown doesn't wait for a connection that is between requests.
    line = connection.read_line(max_line_bytes).utf8_lossy()
    if line.is_blank() { continue }

    reply = commands.run_line(edit session, line) catch e {
      match e {
        // The client may be speaking another protocol, so its later lines mustn't run as commands.
        UnknownCommand(_) => return connection.send("ERR unknown there's no such command\n")
        scan.ParseError(problem) => "ERR syntax column {problem.column}: {problem.message}"
        Refusal(reason) => "ERR {reason.name} {reason.message}"
        NotStanding(lemma) => "ERR not_standing {lemma.name} is {lemma.state.name}"
        CircularProof(lemma) => "ERR name_taken this proof rests on {lemma.name} itself"
        error.Error(failure) => {
          Log.line("can't save a lemma: {failure}")
          failed_save(failure.had_no_effect(), failure.cause is :no_memory | :full)
        }
        tasks.StopReport(stop) => failed_save(not stop.had_side_effect, stop.reason is :memory)
      }
    }

    connection.send("{reply}\n")
    connection.flush()  // The next request may have arrived already, and may take long.
  }
}

table failed_save(had_no_effect: Bool, lacked_room: Bool) -> Str {
  true  | true  => "ERR not_saved the server has no room"
  true  | false => "ERR not_saved the lemma couldn't be saved"
  false | _     => "ERR maybe_saved the lemma may or may not have been saved"
}

pub fn send_goodbye(socket: net.Conn, reason: listener.EndReason) {
  match reason {
    // A stop may come partway through a reply, but that reply then has no OK.
    :full | :stopped(:memory) =>
      _ = Net.write(socket, "ERR full the server has no room for this session\n")
    :too_long => _ = Net.write(socket, "ERR too_long a line has over {max_line_bytes} bytes\n")
    :draining | :idle | :stopped(_) | :closed | :aborted => {}
  }
}
