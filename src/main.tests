// These tests run the real main on a simulated network, disk and clock.
import tasks
import server/scenarios {
  checkpoint, close, power_loss, send_sigterm, set_disk_fault, start, write_bytes,
  write_bytes_until,
}
import ./helpers { say }
import ./pupil { Pupil }
import ./replies

with scenarios

const amina = "+254700000001"
const baraka = "+254700000002"

const welcome =
  "Karibu! Solve for x. Send one line of working in each text, or HELP. Q1: 5x + 6 = 41"

const token = "a-token-that-is-only-for-tests"

fn with_server(scenario: fn()) {
  scenarios.run(main, settings: ["TOKENS=gateway:{token}", "--listen", "127.0.0.1:8090"], scenario)
}

// Signs in on the named connection, relays a pupil's text, and returns the reply, if any.
fn relay(connection: Str, phone: Str, text: Str) -> Text? {
  reply = exchange(connection, "{phone} {text}\n", 1)
  close(connection)
  (try reply.strip_prefix("OK\n{phone} ")).strip_suffix("\n")
}

// Signs in, sends the lines, and waits for that many replies. The connection stays open.
fn exchange(connection: Str, lines: [u8], reply_count: Int) -> Text {
  request = concat(["AUTH {token}\n", lines])
  reply = write_bytes_until(
    connection,
    request,
    10s,
    so_far => so_far.bytes().count(byte => byte == '\n') > reply_count,
  )
  reply.bytes().utf8_lossy()
}

// Returns the line that the pupil is asked to go on from.
fn place(connection: Str, phone: Str) -> Text? {
  (try relay(connection, phone, "REPEAT")).cut_text("Go on from: ").1
}

test "each pupil keeps their own place, even after a power failure" {
  with_server(() => {
    for phone in [amina, baraka] { expect relay("before", phone, "hi") == welcome }
    expect relay("before", amina, "5x = 35") == "Good. Go on from: 5x = 35"
    expect relay("before", baraka, "x = 7") == "Correct! Q2: 5x + 2 = 12"

    power_loss()
    start([])
    expect place("after", amina) == "5x = 35"
    expect place("after", baraka) == "5x + 2 = 12"
  })
}

test "a first text that's HINT only enrolls the pupil" {
  with_server(() => {
    expect relay("gateway", amina, "HINT") == welcome
    expect relay("gateway", amina, "HINT")
      == "Hint: take 6 from both sides. Send HINT to see it done. Go on from: 5x + 6 = 41"
  })
}

test "practice has its own hints, and the problem's words outlast it and a power failure" {
  with_server(() => {
    expect relay("before", amina, "hi") == welcome
    for _ in 1..9 { _ = relay("before", amina, "SKIP") }
    words = "Hint: multiply out the brackets. Send HINT to see it done."
    expect relay("before", amina, "HINT") == "{words} Go on from: 4(x + 2) = 16"
    expect relay("before", amina, "4x + 2 = 16")?.ends_with("Practice first: 2(x + 1) = 10") == true
    expect relay("before", amina, "HINT") == "{words} Practice, go on from: 2(x + 1) = 10"
    expect relay("before", amina, "HINT")
      == "So we multiply out the brackets. Practice, go on from: 2x + 2 = 10"
    expect relay("before", amina, "x = 4") == "Correct! Back to Q9. Go on from: 4(x + 2) = 16"

    power_loss()
    start([])
    expect relay("after", amina, "HINT")
      == "So we multiply out the brackets. Go on from: 4x + 8 = 16"
  })
}

test "a wrong line is still counted after a power failure" {
  with_server(() => {
    for text in ["hi", "x = 8"] { _ = relay("before", amina, text) }
    power_loss()
    start([])
    expect relay("after", amina, "x = 9")
      == "Not quite. Hint: take 6 from both sides. Send HINT to see it done. Go on from: 5x + 6 = 41"
  })
}

test "an answer that arrives on several connections at once is counted once" {
  with_server(() => {
    expect relay("gateway", amina, "hi") == welcome
    answers =
      simulate(only: [], () => tasks.map_index(3, i => relay("gateway-{i}", amina, "x = 7")))
    expect answers.count(answer => answer == "Correct! Q2: 5x + 2 = 12") == 1
    expect place("gateway", amina) == "5x + 2 = 12"
  })
}

// Each of these means something else at another place, so a mix-up between pupils would show.
const texts: List<Text> = [
  "5x = 35", "5x = 47", "x = 30", "x = 4", "x = 7", "SKIP", "REPEAT", "HINT",
]

data Sending { pupil: Int, text: Int } where 0 <= pupil < 3 and 0 <= text < texts.size
type Sendings = List<Sending> where it.size <= 12

// One number starts with another, and two differ only in their last digit.
const phones: List<Text> = [amina, baraka, "{amina}0"]

test "pupils who text at the same time get the replies that each would get alone" (
  sendings: Sendings,
) {
  with_server(() => {
    for phone in phones { expect relay("before", phone, "hi") == welcome }
    learners = simulate(only: [], () => tasks.map_index(phones.size, who => {
      var alone = Pupil()
      for sending in sendings.filter(sending => sending.pupil == who) {
        text = texts[sending.text]
        expect relay("gateway-{who}", phones[who], text) == say(edit alone, text)
      }

      alone
    }))

    power_loss()
    start([])
    for who, alone in learners {
      expect relay("after", phones[who], "REPEAT")
        == replies.reply("REPEAT", :asked_to_repeat, alone)
    }
  })
}

test "whatever fails, a step that was called good is kept" {
  with_server(() => {
    expect relay("before", amina, "hi") == welcome
    reply = simulate(() => relay("before", amina, "5x = 35"))
    line = place("after", amina)
    expect line == "5x = 35" or (line == "5x + 6 = 41" and reply != "Good. Go on from: 5x = 35")
  })
}

test "a step that can't be saved gets an apology" {
  with_server(() => {
    expect relay("gateway", amina, "hi") == welcome
    set_disk_fault(:full)
    expect relay("gateway", amina, "5x = 35")
      == "Sorry, we may have missed that text. Send REPEAT in a while to see where you are."

    set_disk_fault(:ok)
    expect place("gateway", amina) == "5x + 6 = 41"
  })
}

test "a pupil's reply doesn't wait for the texts that are queued behind theirs" {
  with_server(() => {
    expect relay("before", amina, "hi") == welcome
    set_disk_fault(:slow(1s))
    since = checkpoint()
    first = exchange("gateway", "{amina} x = 7\n{"{baraka} SKIP\n".repeat(6)}", 1)
    expect first == "OK\n{amina} Correct! Q2: 5x + 2 = 12\n"
    elapsed_ms = checkpoint().at - since.at
    expect elapsed_ms < 2000
  })
}

test "a client without the token can't speak for a pupil" {
  with_server(() => {
    expect relay("gateway", amina, "hi") == welcome
    reply = write_bytes("stranger", "{each("", "AUTH \n", "AUTH guess\n")}{amina} SKIP\n", 1s)
    expect reply.bytes() == "ERR sign in\n"
    expect reply.is_closed()
    expect place("gateway", amina) == "5x + 6 = 41"
  })
}

test "one pupil's broken or endless text doesn't hold up the next on the connection" {
  with_server(() => {
    expect relay("gateway", amina, "hi") == welcome
    lines = concat(["{amina} x=", [0xff], "\n{amina} {"é".repeat(255 * 153)}\r\n{baraka} hi\n"])
    [_, broken, endless, next] =
      exchange("gateway", lines, 3).lines() else panic("a reply is missing")
    expect broken.starts_with("{amina} I can't read that.")
    expect endless.starts_with("{amina} That's too long for me.")
    expect next == "{baraka} {welcome}"
  })
}

test "a line with no phone number closes the connection, and the lines after it aren't read" {
  with_server(() => {
    reply = write_bytes("gateway", "AUTH {token}\nx = 4\n{amina} hi\n", 1s)
    expect reply.bytes() == "OK\nERR bad line\n"
    expect reply.is_closed()
  })
}

test "a phone number has 7 to 15 digits, and a first text isn't marked" {
  with_server(() => {
    for phone in ["+1234567", "+123456789012345"] {
      expect relay("gateway", phone, "x = 7") == welcome
      expect relay("gateway", phone, "x = 7") == "Correct! Q2: 5x + 2 = 12"
    }

    reply = write_bytes("gateway", "AUTH {token}\n+123456 hi\n", 1s)
    expect reply.bytes() == "OK\nERR bad line\n"
    expect reply.is_closed()
  })
}

test "a shutdown doesn't wait for an idle gateway" {
  with_server(() => {
    expect exchange("gateway", "{amina} hi\n", 1) == "OK\n{amina} {welcome}\n"
    since = checkpoint()
    send_sigterm()
    expect since.exit_codes() == [0]
    elapsed_ms = checkpoint().at - since.at
    expect elapsed_ms < 1000
  })
}
