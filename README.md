# Equation Steps by Text

A TCP server that tutors pupils in linear equations by text message. A pupil sends one line of working at a time, and any linear equation with the same solution is a good step. If a known slip would give a wrong line, the tutor names it, sets a small exercise on it, and then returns to the problem. A pupil who's stuck gets a hint, and can then see the step done. A wrong answer is put into the exercise, to show why it's wrong.

The problems' topics come round again with new numbers. The first 200 problems all differ, but later ones may repeat.

## Running it
Build it with `stet build`, and start it with a token for your SMS gateway:

    TOKEN=$(python3 -c 'import secrets; print(secrets.token_hex(16))')
    TOKENS=gateway:$TOKEN tmp/main --listen 127.0.0.1:7000 --data data &

Once it's listening, you can play the gateway from bash:

    exec 3<> /dev/tcp/127.0.0.1/7000
    echo "AUTH $TOKEN" >&3
    printf '+254700000001 %s\n' 'hi' '5x = 41 + 6' 'x = 4' '5x = 35' 'x = 7' >&3
    head -n 6 <&3

That prints:

    OK
    +254700000001 Karibu! Solve for x. Send one line of working in each text, or HELP. Q1: 5x + 6 = 41
    +254700000001 Check the 6: it crossed the = but kept its sign. It must change sign. Practice first: x + 1 = 5
    +254700000001 Correct! Back to Q1. Go on from: 5x + 6 = 41
    +254700000001 Good. Go on from: 5x = 35
    +254700000001 Correct! Q2: 5x + 2 = 12

## The protocol
Lines are UTF-8, and end in LF or CR LF. There's no TLS, so keep the server on a private network.

- The first line is `AUTH TOKEN`, and its reply is `OK`.
- Each later line is `PHONE TEXT`, and gets one `PHONE REPLY`, in order. PHONE is a `+` and 7 to 15 digits. One connection can carry any number of pupils.
- **The gateway must turn line breaks in a text into spaces,** or a pupil could write a line in another's name.
- A reply is sent once the pupil's work is on disk. If none comes, the text may still have counted, so send `REPEAT` for that pupil and not the text again.
- The server closes the connection after `ERR sign in`, `ERR busy` or `ERR bad line` (no phone number, or over 128 KiB), and after ten idle minutes.

## What a pupil can send
The first text from a number enrolls it. After that, a text is one of these:

- An equation in x, of up to 1,000 characters. It can use `+ - * / × ÷`, brackets, decimals and mixed numbers such as `2 1/2`. A problem is solved when x stands alone opposite a number in its simplest form.
  - If the first "Not quite" from a line is for such an answer, it shows a check: "Not quite: put x = 8 in 5x + 6 = 41. The left is 46, but the right is 41." NOTES.md says when that's in decimals, and when it's too long to show.
  - A `·` means times, but is refused directly between two digits, where it may be a decimal point.
  - An x that may mean times is refused in two places. One is before a digit, as in `3 x 4`. The other is when it has a space on each side, comes after a digit or `)`, and comes before `(` or a minus with no space after it, as in `35 x (1/5)` and `3 x -1`. Every other x is read as the unknown, even in `3x(4)` or `3 x - 1`.
- `HINT`, or `?`, for the next step in words, and again to see it done. The last step is always left to the pupil. A second wrong line from the same place gets the words without asking. NOTES.md says how the step is chosen.
- `REPEAT` to see where they are, `SKIP` to leave the practice or the problem and see its answer, or `HELP`.

The ten slips that the tutor knows are listed, with examples, at the top of src/slips.stet.

A slip is named only if it gives both sides of the pupil's line. For the slip of crossing the `=` without changing sign, a line counts as turned round only if, once collected, x was on just one side of the last good line and is now on just the other. Otherwise that slip must give the sides in the order that they were sent. So from `5x + 6 = 41`, `47 = 5x` is that slip, but `-5x = 47` is only called wrong. The other slips match either way round.

## What's proved
The proofs start once a line's characters have been read, and stop before a reply's numbers and explanations are written out. Reading and writing are only tested, and so is telling a finished answer from a good step. A pupil's first text isn't marked, and one that can't be saved gets only an apology.

A pupil's *exercise* is their practice if they have one, and otherwise their problem. Their *last good line* is their latest good step in it, or at first the exercise itself.

- **Marking.** A reply begins "Good." or "Correct!" exactly when the line has one solution, and it's the exercise's. A line that has been read is refused exactly when it multiplies x by x, divides by x or 0, or was found to have a `·` or an x with two meanings.
- **The last good line.** A good step becomes the last good line, and that never has another solution than its exercise. That's proved of the line as it's saved. Its quote is checked on every call, below.
- **Exact numbers.** Turning a decimal's digits into a fraction, multiplying out, collecting terms and solving are exact at any size.
- **Slips.** A reply names a slip only if making it on the last good line gives both sides of the line that was sent, once their terms are collected. A term that it names is the one that the slip was made on, and was found in the last good line or the pupil's text. No term is said to have crossed the `=` if its kind, x terms or numbers, is on each side just as before, or if that needs the line turned round when x hasn't changed sides. If the search finds a slip, the reply names one, but that it finds them is only tested. src/meanings.stet defines each slip.
- **Practice.** A slip that's named in the problem starts a practice, and only solving or skipping that ends it. Nothing in between changes the problem or its last good line. The reply that ends it gives the question's number and that line, or the problem itself if the line can't be quoted in 40 characters. If only one side was changed, the operation that's chosen for practice is one that gives the pupil's line. That the practice uses it is only tested.
- **Hints.** HINT gives a step's words first, and takes the step only after that. Each "Not quite" after the first from a last good line gives those words too. Only a good step, a step taken or a new exercise starts this afresh, and practice keeps its own count. A step that's taken has exact arithmetic, and never gives a finished answer. That it's the right step from the pupil's line is only tested.
- **Checks.** A check is shown only for a finished answer, and only as the first "Not quite" from a last good line. It puts the pupil's own number into their exercise as it was set, and works out each side exactly. The two sides differ, so long as the exercise has one solution. Showing it doesn't change the line's mark, where the pupil goes on from, or when they get a hint.
- **Skipping.** Only SKIP skips an exercise. The reply then names that exercise, and gives its one solution. That SKIP is always obeyed is only tested.
- **One message.** Every reply has at most 160 characters, each of which takes one place in a text message.
- **Keeping pupils apart.** A text changes only the saved work of the number at the start of its line. Its reply depends on nobody else's work, and goes to that number. No text is answered before a token has been accepted. The gateway is trusted to give the right number, and to keep each text on one line.
- **Answering in turn.** On a connection, each text's reply is sent before the next text is read.
- **Saving.** Every reply comes after the store has confirmed its change, or is the apology for a change that failed. No change removes a pupil or sends them back to an earlier question. The proofs about saved work take the store's word for what it does.

## What's checked on every call
Before a hint is given, its line is read back. It must have the exercise's solution and, unless the step is to start again, the two sides that the step was worked out to give. If it didn't, the text would fail as it would for a saved line that can't be read, below. So would a SKIP whose exercise had no one solution, or one of over 24 characters.

A new practice never has its problem's solution. If the first one that's drawn has it, a spare is checked and set in its place. The text would fail if the spare had it too, and that it never does is only tested.

Before a line is quoted, the quote is read as if the pupil had sent it, and must have the last good line's two sides. If it doesn't, it's respelled and checked again, and the text would fail if that didn't either. It's proved from this that a quote that's sent back still has the exercise's solution, unless it's refused.

## What's only tested
- Reading the pupil's characters, and finding a `·` or an x with two meanings. Short lines are compared with a second reader, and long drawn ones with Python's fractions.
- That the search finds each slip, within the limits in NOTES.md, and which factors it tries. The definitions of the two slips in multiplying part of a line allow any factor.
- The words for each slip, how a term is written in a reply, and finding that term in a line.
- That a practice exercise is about its slip and its operation, and that adding or subtracting comes first if it gives the line too.
- That a quote is respelled only if it has to be, that one respelling is enough, and that a new line's quote isn't refused.
- Which step is next, its words, and how its line is spelled. Also that repeating HINT reaches the last step, and that no other step is held back. Hints on drawn lines are compared with a model in Python.
- That a number in an answer, a hint or a check is written correctly, in lowest terms or as an exact decimal.
- That a check is shown whenever it fits, and its wording: where each number goes, and when it has decimals and "Don't round". Checks of drawn answers are compared with a model in Python.
- Telling a finished answer from a good step, that each exercise has one solution, and that the first 200 problems differ.
- That the right token signs in and no other does, and that confirmed work survives a crash or a power failure.
- That a text gets a reply at all, since the proofs are about calls that return. It's checked at run time that a saved line can still be read. If one couldn't, the text would change nothing, and the gateway's connection would be reset with no reply to that text or those behind it.
