// These tests run the real main on a simulated network, disk and clock.
import tasks
import server/scenarios { checkpoint, power_loss, send_sigterm, set_disk_fault, start, write_bytes }

with scenarios

const amina = "+254700000001"
const baraka = "+254700000002"

const welcome =
  "Karibu! Solve for x. Send one line of working in each text, or HELP. Q1: 5x + 6 = 41"

fn with_server(scenario: fn()) {
  scenarios.run(main, settings: ["--listen", "127.0.0.1:8090"], scenario)
}

// Relays a pupil's text on the named connection, and returns the reply to that pupil, if any.
fn relay(connection: Str, phone: Str, text: Str) -> Text? {
  line = write_bytes(connection, "{phone} {text}\n", 10s).bytes().utf8_lossy()
  (try line.strip_prefix("{phone} ")).strip_suffix("\n")
}

// Returns the line that the pupil is asked to go on from.
fn place(connection: Str, phone: Str) -> Text? {
  (try relay(connection, phone, "REPEAT")).cut_text("Go on from: ").1
}

test "each pupil keeps their own place, even after a power failure" {
  with_server(() => {
    for phone in [amina, baraka] { expect relay("before", phone, "hi") == welcome }
    expect relay("before", amina, "5x = 35") == "Good. Go on from: 5x = 35"
    expect relay("before", baraka, "x = 7") == "Correct! Q2: 5x + 2 = 12"

    power_loss()
    start([])
    expect place("after", amina) == "5x = 35"
    expect place("after", baraka) == "5x + 2 = 12"
  })
}

test "an answer that arrives on several connections at once is counted once" {
  with_server(() => {
    expect relay("gateway", amina, "hi") == welcome
    answers =
      simulate(only: [], () => tasks.map_index(3, i => relay("gateway-{i}", amina, "x = 7")))
    expect answers.count(answer => answer == "Correct! Q2: 5x + 2 = 12") == 1
    expect place("gateway", amina) == "5x + 2 = 12"
  })
}

test "whatever fails, a step that was called good is kept" {
  with_server(() => {
    expect relay("before", amina, "hi") == welcome
    reply = simulate(() => relay("before", amina, "5x = 35"))
    line = place("after", amina)
    expect line == "5x = 35" or (line == "5x + 6 = 41" and reply != "Good. Go on from: 5x = 35")
  })
}

test "a step that can't be saved gets an apology" {
  with_server(() => {
    expect relay("gateway", amina, "hi") == welcome
    set_disk_fault(:full)
    expect relay("gateway", amina, "5x = 35")
      == "Sorry, we may have missed that text. Send REPEAT in a while to see where you are."

    set_disk_fault(:ok)
    expect place("gateway", amina) == "5x + 6 = 41"
  })
}

test "a line with no phone number closes the connection, and the lines after it aren't read" {
  with_server(() => {
    reply = write_bytes("gateway", "x = 4\n{amina} hi\n", 1s)
    expect reply.bytes() == "ERR bad line\n"
    expect reply.is_closed()
  })
}

test "a shutdown doesn't wait for an idle gateway" {
  with_server(() => {
    expect relay("gateway", amina, "hi") is not none
    since = checkpoint()
    send_sigterm()
    expect since.exit_codes() == [0]
    elapsed_ms = checkpoint().at - since.at
    expect elapsed_ms < 1000
  })
}
