// TOKENS=name:token,… envelope --listen HOST:PORT --site FILE --data DIR
//
// A server on which a consent meeting reshapes a building together. README.md has the protocol.
import cli
import net
import settings
import system
import tasks
import server/auth_throttle
import server/config
import server/listener
import server/rules
import server/saved_state
import ./seats { Seating, Seats }
import ./site { Site }
import ./state { database }
import ./talk

// So the claims on `handle_connection` cover every message that a client is sent.
claim never uses talk.send except [talk.handle_connection]

claim never uses network.io except [
  talk.send,
  auth_throttle.verify_token_text,
  listener.Connection.read_line,
  listener.Connection.read_line_or,
  listener.serve,
]

// **Starting.** Nothing is saved until the server listens, so a start that can't changes nothing.
claim before saved_state.Database.change(_, _, _) { Net.listen returned :ok(_) }

data Options is cli.Cli {
  listen: net.Address,  // where clients connect
  site: cli.File,       // the office's site file
  data: cli.File,       // the folder that keeps the design
}

fn read_site(file: Path) -> Site {
  site = settings.json_file<Site>(file)
  if site.problem() is some(problem) { fail config.exit_error(2, "in the site file, {problem}") }
  site
}

// It doesn't list the names in TOKENS, since a pair that's the wrong way round has a token there.
fn warn_of_missing_tokens(site: Site, tokens: config.Tokens) {
  for person in site.people() {
    if not tokens.has(person) { Log.line("warning: {person} has no token") }
  }
}

// Puts the site file to use. The listener accepts nobody until this returns.
fn open_meeting(site: Site) {
  database.change(rules.no_caller(), (state, _) => state.open(site)) catch e {
    Log.line("error: {e}")
    tasks.quit(e.exit_code())
  }
}

fn serve(address: net.Address, site: Site, tokens: config.Tokens) {
  has_listened = listener.serve(
    address.host,
    address.port,
    talk.options,
    port => {
      open_meeting(site)
      Console.line("listening on {address.line_with_port(port)}")
    },
    connection => talk.handle_connection(edit connection, tokens),
    talk.send_goodbye,
  )
  if not has_listened { tasks.quit(1) }
}

// README.md has the exit codes.
fn main() {
  system.private_file_modes()
  options = cli.read<Options>("envelope")
  site = read_site(options.site.path())
  tokens = config.tokens_from_env("TOKENS")
  warn_of_missing_tokens(site, tokens)
  with saved_state.Store = database.open_in(options.data.path()), Seats = Seating.new() {
    database.upkeep().run(() => serve(options.listen, site, tokens))
  }
}
