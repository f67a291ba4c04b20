# Equation Steps by Text

A TCP server that tutors pupils in linear equations by text message. A pupil sends one line of working at a time, and any linear equation with the same solution is a good step. If a known slip would give a wrong line, the tutor names it, sets a small exercise on it, and then returns to the problem.

## Running it
Build it with `stet build`, and start it with a token for your SMS gateway:

    TOKEN=$(python3 -c 'import secrets; print(secrets.token_hex(16))')
    TOKENS=gateway:$TOKEN tmp/main --listen 127.0.0.1:7000 --data data &

Once it's listening, you can play the gateway from bash:

    exec 3<> /dev/tcp/127.0.0.1/7000
    echo "AUTH $TOKEN" >&3
    printf '+254700000001 %s\n' 'hi' '5x = 41 + 6' 'x = 4' '5x = 35' 'x = 7' >&3
    head -n 6 <&3

That prints:

    OK
    +254700000001 Karibu! Solve for x. Send one line of working in each text, or HELP. Q1: 5x + 6 = 41
    +254700000001 Check the 6: it crossed the = but kept its sign. It must change sign. Practice first: x + 1 = 5
    +254700000001 Correct! Back to Q1. Go on from: 5x + 6 = 41
    +254700000001 Good. Go on from: 5x = 35
    +254700000001 Correct! Q2: 5x + 2 = 12

## The protocol
Lines are UTF-8, and end in LF or CR LF. There's no TLS, so keep the server on a private network.

- The first line is `AUTH TOKEN`, and its reply is `OK`.
- Each later line is `PHONE TEXT`, and gets one `PHONE REPLY`, in order. PHONE is a `+` and 7 to 15 digits. One connection can carry any number of pupils.
- **The gateway must turn line breaks in a text into spaces,** or a pupil could write a line in another's name.
- A reply is sent once the pupil's work is on disk. If none comes, the text may still have counted, so send `REPEAT` for that pupil and not the text again.
- The server closes the connection after `ERR sign in`, `ERR busy` or `ERR bad line` (no phone number, or over 128 KiB), and after ten idle minutes.

## What a pupil can send
The first text from a number enrolls it. After that, a text is one of these:

- An equation in x, of up to 1,000 characters. It can use `+ - * / × ÷`, brackets, decimals and mixed numbers such as `2 1/2`. A problem is solved when x stands alone opposite a number in its simplest form.
- `REPEAT` to see where they are, `SKIP` to leave the practice or the problem, or `HELP`.

The ten slips that the tutor knows are listed, with examples, at the top of src/slips.stet.

## What's proved
- Marking accepts a line exactly when it has one solution and that's the exercise's. Multiplying out, collecting terms and solving are exact for numbers of any size. They refuse a line only if it multiplies x by x, or divides by x or 0. Reading the pupil's characters, and passing marking the right exercise and last line, are only tested.
- Marking names a slip only if making it on the last good line gives both sides of the line that was sent, once their terms are collected. It names one whenever a known slip gives a wrong line. What each slip does to a line, and the words for it, are only tested.
- Neither a slip nor anything sent during practice changes the pupil's problem or their last good line in it. A slip in the problem starts the practice, and only solving or skipping it ends it.
- Every reply has at most 160 characters, each of which takes one place in a text message. This relies on each exercise having at most 24 such characters, which is checked as it's set.

The rest is only tested. That includes telling a finished answer from a good step, that each exercise has one solution, sign-in, keeping pupils apart, and that confirmed work survives a crash or a power failure.
