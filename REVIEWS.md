# Reviews

## 2027-01-08, at a9a30be
Two small bugs were found. Neither loses work.

### Bugs, worst first
1. **A good line is quoted back as one that the tutor calls wrong.**
   - Input: on Q15, `(4x - 1)/2 = 28`, send `x = 57 ÷ 2÷2`. Then send the line that the reply quotes.
   - Right answer: "Good." both times. README.md says that the last good line never has another solution than its exercise, which is 57/4.
   - What it did: "Good. Go on from: x = 57 / 2/2", which by the rule in NOTES.md means `x = 57`. Sending that got "Not quite: that changes the answer. Check your arithmetic, and don't round. Go on from: x = 57 / 2/2".
2. **A topic comes round with the same numbers.**
   - Input: a new pupil sends SKIP until Q32.
   - Right answer: a new problem. NOTES.md says that the topics "come round again with new numbers".
   - What it did: Q32 is `(4x - 1)/2 = 28`, which was Q15, in the round just before. Six more of the first 200 are repeats, such as Q49 of Q34.

### For the owner to decide
Each of these was seen, and could hurt a pupil, but README.md or NOTES.md allows it.
- **A text that's delivered twice counts twice.** A doubled SKIP on Q1 also skips Q2 and gives its answer, with no way back. A doubled `x = 7` gets "Correct!" and then "Not quite" for Q2. A doubled HINT takes the step.
- **A line break that the gateway passes on lets one pupil act as another.** The text `hi`, a line break and `+254700000001 skip` skipped that other pupil's problem.
- **Some right working is called wrong, and isn't refused as unclear.** On Q5, from `x/5 = 4`, `x = 4 ÷ 1/5` is good, but `x = 4 ÷ 1 / 5` is called a slip and starts a practice. With x for times, `x=4 x(5)` there gets "Not quite", and so does `x=3x-1` from `-x=3` on Q11.
- **The problem's right answer can be called a slip during practice.** On Q23, whose answer is 5, `6x = 2x + 26` starts the practice `x + 1 = 5`. Then `x = 5` gets "Check the 1: only one side was changed."
- **Some likely slips get no name and no practice.** On Q5, `x + 6 = 10` multiplies only one term. On Q13, `12 - (x - 9) = 12` misses a term in dividing, and `2(x-9)=12` loses a minus. On Q15, `(4x-1)/2=56` multiplies only one side. Each gets just "Not quite".
- **The sign practice always moves an added number.** On Q3, `5x - 2 = 33`, the slip `5x = 33 - 2` gets `x + 1 = 5`. A pupil who always subtracts passes it. Does that meet rule 7?
- **After a line that's too long to quote, a slip on the line that's shown isn't named.** On Q1, `5x + 6 + 1000000000000000 = 1000000000000041` gets "Go on solving: 5x + 6 = 41". Then `5x=41+6` gets just "Not quite".

### What was tried, with no other fault
- About 100 dialogues by hand, on marks, slips, practice, hints, checks and odd spellings.
- 31,000 wrong answers to Q1 to Q48, whole, decimal and fractional. Each check agreed with Python's fractions.
- 690,000 drawn texts, some with control characters and emoji. Each got a reply that fit one message. From the 100,000 good ones, HINT always reached the last step, and each line that it gave was good when sent back.
- Lines of 1,000 and 1,001 characters, and the heaviest lines for the slip search, which took about 10 ms.
- Strangers, wrong tokens, a line cut off by a closed connection, and 16 connections acting for one pupil at once.
- Twelve kills and shutdowns while busy, which lost no work that had been answered.
- The data folder through a link (works), under a second server (refused), and replaced while in use (texts soon get the apology). A journal that's cut short is refused, or loses what was cut off, with a warning.
