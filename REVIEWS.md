# Reviews
The four bugs below have been fixed. So have two of the things for the owner to decide: the sign practice that always moved an added number, and the practice that had the problem's answer.

## 2027-01-08, at a9a30be
Two small bugs were found. Neither loses work.

### Bugs, worst first
1. **A good line is quoted back as one that the tutor calls wrong.**
   - Input: on Q15, `(4x - 1)/2 = 28`, send `x = 57 ÷ 2÷2`. Then send the line that the reply quotes.
   - Right answer: "Good." both times. README.md says that the last good line never has another solution than its exercise, which is 57/4.
   - What it did: "Good. Go on from: x = 57 / 2/2", which by the rule in NOTES.md means `x = 57`. Sending that got "Not quite: that changes the answer. Check your arithmetic, and don't round. Go on from: x = 57 / 2/2".
2. **A topic comes round with the same numbers.**
   - Input: a new pupil sends SKIP until Q32.
   - Right answer: a new problem. NOTES.md says that the topics "come round again with new numbers".
   - What it did: Q32 is `(4x - 1)/2 = 28`, which was Q15, in the round just before. Six more of the first 200 are repeats, such as Q49 of Q34.

### For the owner to decide
Each of these was seen, and could hurt a pupil, but README.md or NOTES.md allows it.
- **A text that's delivered twice counts twice.** A doubled SKIP on Q1 also skips Q2 and gives its answer, with no way back. A doubled `x = 7` gets "Correct!" and then "Not quite" for Q2. A doubled HINT takes the step.
- **A line break that the gateway passes on lets one pupil act as another.** The text `hi`, a line break and `+254700000001 skip` skipped that other pupil's problem.
- **Some right working is called wrong, and isn't refused as unclear.** On Q5, from `x/5 = 4`, `x = 4 ÷ 1/5` is good, but `x = 4 ÷ 1 / 5` is called a slip and starts a practice. With x for times, `x=4 x(5)` there gets "Not quite", and so does `x=3x-1` from `-x=3` on Q11.
- **The problem's right answer can be called a slip during practice.** On Q23, whose answer is 5, `6x = 2x + 26` starts the practice `x + 1 = 5`. Then `x = 5` gets "Check the 1: only one side was changed."
- **Some likely slips get no name and no practice.** On Q5, `x + 6 = 10` multiplies only one term. On Q13, `12 - (x - 9) = 12` misses a term in dividing, and `2(x-9)=12` loses a minus. On Q15, `(4x-1)/2=56` multiplies only one side. Each gets just "Not quite".
- **The sign practice always moves an added number.** On Q3, `5x - 2 = 33`, the slip `5x = 33 - 2` gets `x + 1 = 5`. A pupil who always subtracts passes it. Does that meet rule 7?
- **After a line that's too long to quote, a slip on the line that's shown isn't named.** On Q1, `5x + 6 + 1000000000000000 = 1000000000000041` gets "Go on solving: 5x + 6 = 41". Then `5x=41+6` gets just "Not quite".

### What was tried, with no other fault
- About 100 dialogues by hand, on marks, slips, practice, hints, checks and odd spellings.
- 31,000 wrong answers to Q1 to Q48, whole, decimal and fractional. Each check agreed with Python's fractions.
- 690,000 drawn texts, some with control characters and emoji. Each got a reply that fit one message. From the 100,000 good ones, HINT always reached the last step, and each line that it gave was good when sent back.
- Lines of 1,000 and 1,001 characters, and the heaviest lines for the slip search, which took about 10 ms.
- Strangers, wrong tokens, a line cut off by a closed connection, and 16 connections acting for one pupil at once.
- Twelve kills and shutdowns while busy, which lost no work that had been answered.
- The data folder through a link (works), under a second server (refused), and replaced while in use (texts soon get the apology). A journal that's cut short is refused, or loses what was cut off, with a warning.

## 2027-01-08, a second review, at 1800ba3
Two more small bugs were found. Neither loses work, or marks a good line wrong.

### Bugs, worst first
1. **A term that stayed where it was is said to have crossed the `=`.**
   - Input: on Q11, `3 - 3x = 12`, send `3x = 12 + 3`. The pupil moved the 3 without changing its sign, and lost the minus of `-3x`.
   - Right answer: a reply that doesn't say that the 12 crossed, since it's on the right in both lines. NOTES.md says that a line that took two different slips "is only called wrong". It also lets a slip match "either way round", so two rules meet here, but what the pupil is told is false.
   - What it did: "Check the 12: it crossed the = but kept its sign. It must change sign." It did the same on all 250 problems of that topic that were tried. On Q1, `-5x = 41+6` gets those words about the 41.
2. **The practice can be the very equation that the pupil is stuck on.**
   - Input: a new pupil sends SKIP until Q118, `x/2 + 1 = 4`, and then `x + 1 = 8` and `x = 6`.
   - Right answer: a different exercise for practice. SPEC.md says that the tutor "detours into a smaller exercise".
   - What it did: "Practice first: x/2 + 1 = 4", and then "Correct! Back to Q118. Go on from: x/2 + 1 = 4", so the pupil has to solve it twice. It also happens early in the course, with a last good line. On Q11, from `-3x = 9`, the third detour for `x = 3` is "Practice first: -3x = 9".

### For the owner to decide
Each of these was seen, and could hurt a pupil, but the rules allow it or don't say.
- **If the practice has the problem's answer, the problem's working takes it over.** On Q4, `6x = 20 - 4` starts `x + 1 = 5`. The pupil's correction, `6x = 20 + 4`, gets "Good. Practice, go on from: 6x = 20 + 4". Then `6x = 24` and `x = 4` end with "Correct! Back to Q4. Go on from: 6x - 4 = 20". They never did the practice, and have to solve Q4 again. About one detour in ten had its problem's answer.
- **A slip in a bracket can be blamed on a term that wasn't touched.** On Q78, `48 - 5(x - 8) = 43`, the line `48 - 5x - 8 = 43` gets "Check the 48: only one side was changed.", and a practice with no bracket. Both slips give that line once it's collected, and the first is named. Does that meet rule 7?
- **Some problems hide their own likely mistake.** On Q45, `15 - 4(x - 2) = 11`, subtracting first gives `11(x - 2) = 11`, which has the same solution and so is "Good." That's true of 38 of that topic's first 250 problems. On Q152, `8x + 6 = 3x + 16`, so is `8x + 3x = 16 + 6`.
- **A question's number before the answer is read as algebra.** On Q2, the right answer sent as `2. x = 2` or `(2) x = 2` gets "Not quite", though `2. 5x = 10` is refused as unreadable.
- **A pupil who repeats a named slip is never offered a hint.** In the practice `3x = 12`, sending `x = 9` six times got the same reply six times, with no mention of HINT.
- **A message from a sender with no phone number drops the texts behind it.** After the line `Safaricom Your bundle is low`, the connection closed, and the next pupil's `x = 7` wasn't counted or answered. The gateway has to leave such messages out.

### What was tried, with no other fault
- 15,250 likely mistakes on Q1 to Q2000, each made apart from the program and compared with the slip that it named. Every practice returned to its line, and every problem accepted the answer from Python's fractions.
- About 130 dialogues by hand, on lines that are turned round, two slips at once, numbered lines and odd forms of an answer.
- Data saved by real builds of ea30ec1 and 434a038, with lines that are now refused or read another way. Every pupil could go on, and HINT reached the last step. The older builds then refused the newer data, and left it usable.
- Writes that failed, and memory that filled. Texts got the apology, the server stayed up, and it took work again once writes were allowed.
- 512,000 pupils on 64 connections, and then a kill. It restarted in under a second with every pupil's line, and used 34 MB.
- 500 sign-ins at once, lines of 128 KiB and one byte more, bytes that aren't UTF-8, and a bare CR in a text.
- The timeouts, in real time. An idle connection closed at ten minutes. One with half a line closed at 30 seconds, and that text didn't count.
