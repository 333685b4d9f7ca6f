// Handles one connection. A change is confirmed only once it's on disk.
import error
import json
import net
import server/auth_throttle
import server/config
import server/listener
import server/rate
import server/rules
import ./meeting
import ./names { Name }
import ./protocol { Greeting, Message, OnTrial, Refused, Request, Welcome }
import ./refusal { Refusal }
import ./seats { Seat, Seats }
import ./shadows
import ./state { Progress, State, database }

// Not counting the line's ending. There's room to try a whole building.
const max_line_size = 32_768

// Each agreement is a revision that's measured and sent to everyone, so one neighbor mustn't be
// able to flood the meeting with them.
const neighbor_pace = rate.Rate { name: "a neighbor's requests", n: 60, per: 1m }

pub const options: listener.Options = listener.Options {
  read_timeout: 60s,
  shutdown_timeout: 4s,
  files_per_connection: 0,
  memory_per_connection: 1 << 20,  // It holds its own copy of the report that it's sending.
}

pub fn handle_connection(edit connection: listener.Connection, tokens: config.Tokens) {
  // **Shadows.** Each report that's sent was made for the person who joined on this connection.
  claim before send(_, message) {
    if message is :report(sent) {
      any admit(_, _, _) returned joined {
        last State.report_after(person: joined.name) returned made and identical(made, sent)
      }
    }
  }

  // So was each trial.
  claim before send(_, message) {
    if message is :trial(sent) {
      any admit(_, _, _) returned joined {
        last State.trial_report_for(person: joined.name) returned made and identical(made, sent)
      }
    }
  }

  // And each request is made in that person's name.
  claim before respond(person, _) {
    any admit(_, _, _) returned joined { person == joined.name }
  }

  claim admit.calls.size <= 1
  claim never uses listener.Connection.send except [send]

  connection.mark_idle()
  greeting = connection.read_line(max_line_size) catch :too_long {
    return send(edit connection, too_long())
  }

  welcome = admit(connection.socket, greeting, tokens) catch reason {
    return send(edit connection, protocol.refused(reason))
  }

  _seat = seat_for(welcome) catch reason { return send(edit connection, protocol.refused(reason)) }

  send(edit connection, :welcome(welcome))
  connection.idle_timeout = forever  // Most people only watch.
  take_part(edit connection, welcome.name)
}

// Sends the latest report and any open trial, then all that's new, and answers requests in between.
fn take_part(edit connection: listener.Connection, person: Name) {
  var sent = database.state().progress_at_joining()
  loop {
    // Later news can wait, or a busy meeting would keep a slow client's requests from being read.
    latest = database.state().latest_progress()
    while sent.revision <= latest.revision and sent.trial <= latest.trial {
      message = next_message(database.state(), edit sent, person) else break
      send(edit connection, message)
    }

    news = database.watch(state => state.news_after(sent) is not none) catch _ {
      fail listener.EndReason.aborted
    }

    connection.mark_idle()
    line = connection.read_line_or(max_line_size, news.key, () => news.is_due()) catch :too_long {
      return send(edit connection, too_long())
    }

    send(edit connection, respond(person, line else continue))
  }
}

fn too_long() -> Message {
  detail = "A line may have up to {max_line_size.with_commas()} bytes."
  :refused(Refused { reason: :bad_request, detail })
}

fn next_message(state: State, edit sent: Progress, person: Name) -> Message? {
  news = try state.news_after(sent)
  sent.shows_trial = news is :trial(_)
  match news {
    :report => {
      report = state.report_after(sent.revision, person)
      sent.revision = report.revision
      :report(report)
    }
    :trial(number) => {
      sent.trial = number
      :trial(state.trial_report_for(number, person))
    }
    :dropped => :dropped(OnTrial { trial: sent.trial })
  }
}

fn admit(socket: net.Conn, line: [u8], tokens: config.Tokens) -> Welcome {
  :join(join) = json.decode_strict<Greeting>(line) catch _ { fail Refusal.not_joined }
  name = match auth_throttle.verify_token_text(socket, join.token, tokens) {
    :valid(owner) => Name.of(owner) else fail Refusal.not_joined
    :invalid => fail Refusal.not_joined
    :try_later => fail Refusal.try_later
  }

  state = database.state()
  site = state.review().site
  Welcome { name, role: site.role_of(name) else fail Refusal.not_joined, site }
}

// The team doesn't need one.
fn seat_for(joined: Welcome) -> Seat? {
  if joined.role is not :neighbor { return none }
  seat = Seats.reserve(joined.name) else fail Refusal.too_many_connections
  seat
}

fn send(edit connection: listener.Connection, message: Message) {
  claim before listener.Connection.send(_, line) { line == "{json.encode(message)}\n".bytes }

  connection.send("{json.encode(message)}\n")
}

fn respond(person: Name, line: [u8]) -> Message fails listener.EndReason {
  claim before meeting.apply(_, _, _, _, by) { by == person }

  // A reply isn't made from a report, so it can't quote anyone's shadow.
  claim never uses State.report_after
  claim never uses State.trial_report_for
  claim never uses shadows.cast except [State.answer]

  request = json.decode_strict<Request>(line) catch e {
    return :refused(Refused { reason: :bad_request, detail: "{e}" })
  }

  is_in_team = database.state().review().site.is_in_team(person)
  if not is_in_team and not rate.spend(neighbor_pace, person, 1) {
    return protocol.refused(:try_later)
  }

  accepted = database.change(rules.no_caller(), (state, _) => {
    state.answer(request, person)
  }) catch e {
    match e {
      Refusal(reason) => return protocol.refused(reason)
      error.Error(failure) => {
        Log.line("can't save a change: {failure}")

        // Neither reply would be true of a change that may have been saved.
        if not failure.had_no_effect() { fail listener.EndReason.aborted }
        return protocol.refused(:unavailable)
      }
    }
  }

  :accepted(accepted)
}

// The protocol has no message for the end of a connection.
pub fn send_goodbye(_socket: net.Conn, _reason: listener.EndReason) {}
