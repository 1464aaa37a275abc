// herbarium --listen HOST:PORT [--quota N]
//
// Takes specimen corrections from other herbaria. README.md has the settings and the protocol.
import cli
import net
import system
import tasks
import tls
import server/config
import server/listener
import server/rules
import server/saved_state
import ./access
import ./state { database }
import ./talk
import ./upgrade

data Options is cli.Cli {
  listen: net.Address,    // where peers and curators connect
  quota: Size = 200_000,  // how many corrections and links to earlier batches each peer may send
}

fn serve(options: Options, tokens: access.Tokens, identity: tls.Identity?) {
  if not database.state().is_upgraded_for_backing {
    database.change(rules.no_caller(), (state, _) => upgrade.weigh_afresh(edit state))
  }

  Options { listen: address, quota } = options
  has_listened = listener.serve(
    address.host,
    address.port,
    talk.options,
    port => Console.line("listening on {address.line_with_port(port)}"),
    connection => {
      if identity is some(me) {
        connection.start_tls(socket => Tls.accept(socket, me, [], none) is :secured)
      }

      talk.handle_connection(edit connection, tokens, quota)
    },
    talk.send_goodbye,
  )
  if not has_listened { tasks.quit(1) }
}

// The exit code is 2 for a bad setting, 3 if the data is in use, 4 if it's damaged, and 1 for any
// other failure.
fn main() {
  system.private_file_modes()  // so that this machine's other users can't read what it saves
  options = cli.read<Options>("herbarium")
  tokens = access.Tokens.from_settings()
  identity = config.identity_from_settings("NO_TLS", "TLS_CERT", "TLS_KEY")

  // However many verdicts a change turns, they have to be saved together.
  with saved_state.Store =
      database.open(saved_state.Options { max_change_bytes: system.no_limit }) {
    database.upkeep().run(() => serve(options, tokens, identity))
  }
}
