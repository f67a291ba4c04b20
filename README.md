# Equation Steps by Text

This server tutors pupils in linear equations by text message. A pupil gets a problem, and sends one line of working at a time. Any linear equation with the same solution is a good step, whatever method they used.

When a line is wrong, the tutor looks for a known slip that would give it. If it finds one, it names the slip, sets a small practice exercise on it, and then returns to the problem. Otherwise it shows why an answer is wrong, or gives a hint.

Everyone gets the same problems in the same order. There are two on each of eight topics, which then come round again with new numbers. The first 200 problems all differ, but later ones may repeat.

## Running it
Pupils don't connect to the server themselves. An SMS gateway signs in with a token, and relays their texts over TCP. Build the server, and start it with a new token:

    stet build
    TOKEN=$(python3 -c 'import secrets; print(secrets.token_hex(16))')
    TOKENS=gateway:$TOKEN tmp/main --listen 127.0.0.1:7000 --data data &

It keeps the pupils' work in the folder `data`. Once it says that it's listening, you can play the gateway from the same bash shell:

    exec 3<> /dev/tcp/127.0.0.1/7000
    echo "AUTH $TOKEN" >&3
    printf '+254700000001 %s\n' 'hi' '5x = 41 + 6' 'x = 4' '5x = 35' 'x = 7' >&3
    head -n 6 <&3

The first time, that prints:

    OK
    +254700000001 Karibu! Solve for x. Send one line of working in each text, or HELP. Q1: 5x + 6 = 41
    +254700000001 Check the 6: it crossed the = but kept its sign. It must change sign. Practice first: x + 1 = 5
    +254700000001 Correct! Back to Q1. Go on from: 5x + 6 = 41
    +254700000001 Good. Go on from: 5x = 35
    +254700000001 Correct! Q2: 5x + 2 = 12

Stop the server with `kill $!`.

## What a pupil can send
The first text from a number enrolls the pupil, whatever it says. After that, they work on one *exercise* at a time, which is their practice if they have one, and otherwise their problem. Their *last good line* is their latest good step in it, or at first the exercise itself.

A line of working is an equation in x, of up to 1,000 characters. It can use `+ - * / × ÷`, brackets, decimals and mixed numbers such as `2 1/2`. The exercise is solved when x stands alone opposite a number in its simplest form. A line that can't be read is refused, with advice on how to write it. So are some that have two meanings, such as `x = 14·25` and `x = 3 x 4`.

A wrong answer that no slip explains gets a *check*, such as "Not quite: put x = 8 in 5x + 6 = 41. The left is 46, but the right is 41." A second "Not quite" from the same last good line gives a hint instead.

There are also four commands:

- `HINT`, or `?`, gives the next step in words. Sending it again shows the step done, but the last step is always left to the pupil.
- `REPEAT` says where the pupil is.
- `SKIP` leaves the exercise, and gives its answer in lowest terms.
- `HELP` says what can be sent.

NOTES.md has the finer rules.

## The slips
The tutor knows ten slips. It names one only if making it on the last good line gives the line that was sent. If several give that line, it names the first in this list.

| The slip | From | The pupil writes |
|-|-|-|
| A minus sign is lost. | `-3x = 15` | `x = 5` |
| A term crosses the `=` and keeps its sign. | `3x + 5 = 20` | `3x = 20 + 5` |
| Only one side is changed. | `3x + 5 = 20` | `3x = 20` |
| A number is joined to an x term. | `3x + 5 = 20` | `8x = 20` |
| A minus outside a bracket changes only the first sign inside. | `-2(x - 3) = 4` | `-2x - 6 = 4` |
| The number outside a bracket acts on only one term. | `3(x + 2) = 12` | `3x + 2 = 12` |
| A term is missed in multiplying or dividing both sides. | `x/2 + 3 = 7` | `x + 3 = 14` |
| The number that multiplies x is subtracted or multiplied, and not divided by. | `3x = 15` | `x = 15 - 3` |
| The number that divides x is divided by again. | `x/3 = 6` | `x = 6/3` |
| The last division is upside down. | `3x = 15` | `x = 3/15` |

## Where a pupil may be misunderstood
- Some lines may not be read as the pupil meant. `4 ÷ 1 / 5` is two divisions, though `4 ÷ 1/5` divides by a fifth. The x in `4 x(5)` is the unknown, and not "times". A question's number is read as algebra, so `2. x = 2` means `2x = 2`.
- If two slips give the same line, the one that's named may not be the one that was made.

## Connecting a gateway
Lines are UTF-8, and end in LF or CR LF. There's no TLS, so keep the server on a private network.

The gateway's first line is `AUTH TOKEN`, and the reply is `OK`. Each later line is `PHONE TEXT`, and gets one `PHONE REPLY`, in order. PHONE is a `+` and 7 to 15 digits. One connection can carry any number of pupils.

The server closes the connection after `ERR sign in`, `ERR busy` or `ERR bad line`, and after ten idle minutes. A line is bad if it has no phone number, or is over 128 KiB.

The gateway has four duties:

- **It must turn line breaks in a text into spaces,** or a pupil could write a line in another's name.
- **It must drop a text that's delivered twice,** since each copy counts. A doubled SKIP skips two problems.
- **It must drop messages from senders with no phone number.** Such a line closes the connection, and the texts behind it are lost.
- **If a text gets no reply, it must send `REPEAT` for that pupil,** and not the text again. The text may have counted.

## What's proved, and what's only tested
`stet prove --thorough` checks the proofs, which hold for every input. `stet test --thorough --scripts` runs the tests, which try many.

The proofs begin once a line's characters have been read, and end before a reply's numbers and explanations are written out. They're about texts that get a reply. They leave out a pupil's first text, which isn't marked, and one that can't be saved, which gets only an apology.

### Proved
- **Marks are right.** A reply begins "Good." or "Correct!" exactly when the line has one solution, and it's the exercise's. A line that has been read is refused exactly when it multiplies x by x, divides by x or 0, or was found to have two meanings.
- **Nothing is rounded.** Decimals, multiplying out, collecting terms and solving are exact at any size.
- **The saved line never leads a pupil astray.** A good step becomes the last good line, and that always has its exercise's solution.
- **A slip that's named gives the pupil's line.** It was made on the term that the reply names, and that term was found in the last good line or the pupil's text. A term isn't said to have crossed the `=` if each side has just as much of its kind, x terms or numbers, as before, or if that needs the line turned round when x hasn't changed sides.
- **Practice never loses the pupil's place.** A slip that's named in the problem starts it, and only solving or skipping it ends it. The pupil is then told their question's number and the line where they left it, or the problem itself if that line is too long. If they changed only one side, the operation that's chosen for practice gives their line.
- **Hints give the words before the step, and never finish the exercise.** A step that's taken has exact arithmetic. Each "Not quite" after the first gives those words too. Only a good step, a step taken or a new exercise starts this afresh.
- **A check uses the pupil's own number,** in their exercise as it was set. Its two sides are exact, and differ so long as the exercise has one solution. It's shown only for a finished answer, as the first "Not quite" from a last good line. Showing it doesn't change the line's mark, where the pupil goes on from, or when they get a hint.
- **Only SKIP skips an exercise,** and the answer that it gives is that exercise's.
- **Every reply fits in one message** of 160 characters.
- **Pupils are kept apart.** A text changes only its sender's work. Its reply depends on nobody else's, and goes to that number. No text is answered before a token has been accepted, and each is answered before the next on its connection is read.
- **Work is saved before it's answered.** No change removes a pupil, or sends them back to an earlier question. These proofs take the store's word for what it does.

### Checked on every call
- A hint's line is read back. It must have the exercise's solution and, unless the step is to start again, the two sides that were worked out.
- A quoted line is read back as if the pupil had sent it, and must have the last good line's two sides. So a quote that's sent back is good, unless it's refused.
- A new practice must not have its problem's solution.
- A saved line must still be readable, and a skipped exercise must have one solution, of at most 24 characters.

If one of these failed, the text would change nothing. The gateway's connection would be reset, with no reply to that text or those behind it.

### Only tested
- The tests look for a text on which one of those fails, or that gets no reply at all.
- They cover reading a pupil's characters, finding a `·` or an x with two meanings, and telling a finished answer from a good step. Short lines are compared with a second reader, and long ones with Python's fractions.
- They cover finding each slip, which factors are tried, and finding its term in a line. It's proved only that a slip is named if the search finds one.
- They show that a practice is about its slip and its operation, that each exercise has one solution, and that the first 200 problems differ.
- They cover which step a hint chooses, that repeating HINT reaches the last step, and that a check is shown whenever it fits. Hints and checks are compared with models in Python.
- They cover the words of each reply, and how its numbers, terms and lines are written. That includes showing that a new line's quote isn't refused.
- They show that SKIP is always obeyed, that only the right token signs in, and that saved work survives a crash or a power failure.
