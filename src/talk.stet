// Handles one connection: it reads each line, runs it, and sends the reply.
import error
import net
import scan
import tasks
import server/listener
import ./commands
import ./protocol { UnknownCommand }
import ./refusal { CircularProof, NotStanding, Refusal }
import ./replies
import ./sessions { Session }

// The largest statement fits in this, even if every name in it is as long as a name can be.
const max_line_bytes = 512 << 10

pub const options: listener.Options = listener.Options {
  idle_timeout: 8h,  // A derivation ends with its connection, and people stop to think.
  request_read_timeout: 1m,
  shutdown_timeout: 4s,
  files_per_connection: 0,
  // This is generous for most sessions, though the largest take more.
  memory_per_connection: 1 << 20,
}

pub fn handle_connection(edit connection: listener.Connection) {
  var session: Session? = none
  loop {
    connection.mark_idle()  // A shutdown doesn't wait for a connection that is between requests.
    line = connection.read_line(max_line_bytes).utf8_lossy()
    if line.is_blank() { continue }

    reply = answer(edit session, line) catch UnknownCommand(_) {
      // The client may be speaking another protocol, so its later lines mustn't run as commands.
      return connection.send(replies.unknown_command)
    }

    connection.send("{reply}\n")
    connection.flush()  // The next request may have arrived already, and may take long.
  }
}

// Returns the reply to a line, even one that's refused. It fails only if the line isn't a command.
fn answer(edit session: Session?, line: Str) -> Text {
  commands.run_line(edit session, line) catch e {
    match e {
      UnknownCommand(unknown) => fail unknown
      scan.ParseError(problem) => replies.syntax_error(problem)
      Refusal(reason) => replies.refused(reason)
      NotStanding(lemma) => replies.not_standing(lemma)
      CircularProof(lemma) => replies.circular_proof(lemma)
      error.Error(failure) => {
        Log.line("can't save a lemma: {failure}")
        replies.failed_save(failure.had_no_effect(), failure.cause is :no_memory | :full)
      }
      tasks.StopReport(stop) =>
        replies.failed_save(not stop.had_side_effect, stop.reason is :memory)
    }
  }
}

pub fn send_goodbye(socket: net.Conn, reason: listener.EndReason) {
  match reason {
    // A stop may come partway through a reply, but that reply then has no OK.
    :full | :stopped(:memory) => _ = Net.write(socket, replies.no_room_for_session)
    :too_long => _ = Net.write(socket, replies.line_too_long(max_line_bytes))
    :draining | :idle | :stopped(_) | :closed | :aborted => {}
  }
}
