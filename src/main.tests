// These tests run the real main on a simulated network, disk and clock.
import server/scenarios { checkpoint, power_loss, send_sigterm, start, write_bytes }

with scenarios

const amina = "+254700000001"
const baraka = "+254700000002"

fn with_server(scenario: fn()) {
  scenarios.run(main, settings: ["--listen", "127.0.0.1:8090"], scenario)
}

// Relays a pupil's text on the named connection, and returns the reply to that pupil, if any.
fn relay(connection: Str, phone: Str, text: Str) -> Text? {
  line = write_bytes(connection, "{phone} {text}\n", 10s).bytes().utf8_lossy()
  (try line.strip_prefix("{phone} ")).strip_suffix("\n")
}

test "each pupil is welcomed once, even after a power failure" {
  with_server(() => {
    expect relay("before", amina, "hi") == "Karibu! Q1: 3x + 5 = 20"

    power_loss()
    start([])
    expect relay("after", amina, "hi") == "Q1: 3x + 5 = 20"
    expect relay("after", baraka, "hi") == "Karibu! Q1: 3x + 5 = 20"
  })
}

test "a line with no phone number closes the connection, and the lines after it aren't read" {
  with_server(() => {
    reply = write_bytes("gateway", "x = 4\n{amina} hi\n", 1s)
    expect reply.bytes() == "ERR bad line\n"
    expect reply.is_closed()
  })
}

test "a shutdown doesn't wait for an idle gateway" {
  with_server(() => {
    expect relay("gateway", amina, "hi") is not none
    since = checkpoint()
    send_sigterm()
    expect since.exit_codes() == [0]
    elapsed_ms = checkpoint().at - since.at
    expect elapsed_ms < 1000
  })
}
