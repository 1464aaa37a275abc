// Handles one connection. A write gets its reply only once it's on disk, and a read sees only
// what's on disk.
import error
import json
import net
import server/listener
import server/rules
import ./commands
import ./protocol { Request }
import ./queries
import ./refusal { Refusal }
import ./state { database }

// The largest request fits, even with all of its accents escaped.
const max_line_bytes = 8 << 20

const done = `{"ok":true}`

pub const options: listener.Options = listener.Options {
  idle_timeout: 5m,
  request_read_timeout: 2m,
  shutdown_timeout: 10s,
  files_per_connection: 0,
}

pub fn handle_connection(edit connection: listener.Connection) {
  loop {
    connection.mark_idle()  // A shutdown doesn't wait for a connection that is between requests.
    line = connection.read_line(max_line_bytes)
    reply = respond(protocol.parse(line)) catch e {
      match e {
        Refusal(refusal) => json.encode(refusal)
        error.Error(failure) => json.encode(report_failed_save(failure))
      }
    }

    connection.send("{reply}\n")
  }
}

fn respond(request: Request) -> Text {
  match request {
    :catalog(catalog) => {
      database.change(
        rules.no_caller(),
        (state, _) => commands.catalog(edit state, catalog.specimens),
      )
      done
    }
    :specimen(about) => json.encode(queries.specimen(database.state(), about.specimen))
  }
}

fn report_failed_save(failure: error.Error) -> Refusal {
  Log.line("can't save a change: {failure}")
  if failure.had_no_effect() {
    Refusal(:unavailable, "nothing was saved, so try again later")
  } else {
    Refusal(:unsure, "it may have been saved, and is safe to send again")
  }
}

// The listener calls this whenever a connection ends, unless handle_connection returned normally.
pub fn send_goodbye(socket: net.Conn, reason: listener.EndReason) {
  refusal = match reason {
    :full => Refusal(:unavailable, "the server is full, so try again later")
    :too_long => Refusal(:too_long, "the line is too long")
    :draining | :idle | :stopped(_) | :closed | :aborted => return
  }

  _ = Net.write(socket, "{json.encode(refusal)}\n")
}
