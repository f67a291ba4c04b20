// Handles one gateway's connection. A text gets its reply only once the pupil's work is on disk.
import net
import server/auth_throttle
import server/config
import server/listener
import server/rules
import server/saved_state
import ./protocol { Incoming }
import ./sms { Message }
import ./state { State, database }

// This is more than the 255 parts of the longest text that a phone can send.
const max_line_size = 128 << 10
const max_sign_in_size = 1_024

pub const options: listener.Options = listener.Options {
  idle_timeout: 10m,
  request_read_timeout: 30s,
  shutdown_timeout: 4s,
  files_per_connection: 0,
  memory_per_connection: 8 * max_line_size,
}

pub fn handle_connection(edit connection: listener.Connection, tokens: config.Tokens) {
  // A gateway can speak for any pupil, so it has to sign in first.
  claim before answer(_) { auth_throttle.verify_token_text returned :valid(_) }

  token = protocol.parse_sign_in(connection.read_line(max_sign_in_size))
    else return connection.send("ERR sign in\n")
  match auth_throttle.verify_token_text(connection.socket, token, tokens) {
    :valid(_) => {
      connection.send("OK\n")
      answer_texts(edit connection)
    }
    :invalid => connection.send("ERR sign in\n")
    :try_later => connection.send("ERR busy\n")
  }
}

fn answer_texts(edit connection: listener.Connection) {
  // Each text is answered for the number that sent it, and its reply goes to that number.
  claim before answer(incoming) {
    last listener.Connection.read_line returned line and protocol.parse_incoming(line) == incoming
  }

  claim before listener.Connection.send(_, bytes) {
    bytes == "ERR bad line\n"
      or (last answer(incoming) returned reply and bytes == "{incoming.phone} {reply}\n")
  }

  // Each text is answered, and its reply has gone out, before the next is read.
  claim before listener.Connection.read_line {
    (after listener.Connection.read_line returned _ { answer returned _ })
      and (after answer returned _ { listener.Connection.send returned _ })
      and (after listener.Connection.send returned _ { listener.Connection.flush returned _ })
  }

  loop {
    connection.mark_idle()  // A shutdown doesn't wait for a connection that is between requests.
    line = connection.read_line(max_line_size)

    // A bad line closes the connection, since it may be the rest of a text that was split.
    incoming = protocol.parse_incoming(line) else return connection.send("ERR bad line\n")
    connection.send("{incoming.phone} {answer(incoming)}\n")
    connection.flush()  // Otherwise it's held back while the texts behind it wait for the disk.
  }
}

const apology: Message =
  "Sorry, we may have missed that text. Send REPEAT in a while to see where you are."

fn answer(incoming: Incoming) -> Message {
  claim before State.answer(_, phone, text) { phone == incoming.phone and text == incoming.text }

  // A reply is the result of a change that's on disk, or the apology for one that failed.
  claim (result == apology and saved_state.Database.change failed _)
    or any saved_state.Database<State>.change<Message>(_, _) returned saved { saved == result }

  database.change(
    rules.no_caller(),
    (state, _) => state.answer(incoming.phone, incoming.text),
  ) catch e {
    Log.line("can't save a pupil's work: {e}")
    apology
  }
}

pub fn send_goodbye(socket: net.Conn, reason: listener.EndReason) {
  match reason {
    :full => _ = Net.write(socket, "ERR busy\n")
    :too_long => _ = Net.write(socket, "ERR bad line\n")
    :draining | :idle | :stopped(_) | :closed | :aborted => {}
  }
}
