// Handles one connection. A change is confirmed only once it's on disk.
import error
import json
import net
import server/listener
import server/rules
import ./protocol { Accepted, Message, Refused, Request }
import ./refusal { Refusal }
import ./state { database }

const max_line_size = 4_096

pub const options: listener.Options = listener.Options { shutdown_timeout: 4s }

pub fn handle_connection(edit connection: listener.Connection) {
  loop {
    connection.mark_idle()
    send(edit connection, respond(connection.read_line(max_line_size)))
  }
}

fn send(edit connection: listener.Connection, message: Message) {
  connection.send("{json.encode(message)}\n")
}

fn respond(line: [u8]) -> Message fails listener.EndReason {
  request = json.decode_strict<Request>(line) catch e {
    return :refused(Refused { reason: :bad_request, detail: "{e}" })
  }

  :add(block) = request
  revision = database.change(rules.no_caller(), (state, _) => {
    state.revise(review => review.add(block))
  }) catch e {
    match e {
      Refusal(reason) => return protocol.refused(reason)
      error.Error(failure) => {
        Log.line("can't save a change: {failure}")

        // Neither reply would be true of a change that may have been saved.
        if not failure.had_no_effect() { fail listener.EndReason.aborted }
        return protocol.refused(:unavailable)
      }
    }
  }

  :accepted(Accepted { revision })
}

// The protocol has no message for the end of a connection.
pub fn send_goodbye(_socket: net.Conn, _reason: listener.EndReason) {}
