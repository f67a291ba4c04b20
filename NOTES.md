# Notes

## Open questions
None.

## Rules that must always hold
1. If my line can be read, and is a linear equation with the same solution, it's accepted, whatever method I used. No other line is.
2. My numbers are never rounded, however long they are.
3. I'm only told that I made a slip if that slip gives the line that I sent.
4. After a practice exercise, I'm back on my problem at the line where I left it.
5. Every reply fits in one text message.
6. Work that I've had a reply to is never lost, and nobody else's texts change it.
7. My practice makes me do the very operation that I got wrong.
8. Whatever line was saved for me, I can go on from it.
9. Any term that I'm told to check is one that I can find in my last good line or my text.
10. A line that a hint gives me has my exercise's solution, and follows from my last good line by the step that its words name.
11. From any line, repeating HINT brings me to the last step, and never takes it for me.
12. A check that I'm shown puts my own number into the exercise that I'm on.
13. Showing a check changes nothing about how my line is marked, where I go on from, or when I get a hint.
14. A new practice never has my problem's answer.
15. I'm only told that a term crossed the `=` if that gives my line as written, or turned round as README.md says.
16. A line that I'm told to go on from is never called wrong, or a slip, when I send it back.

## Other rules
- Pupils don't connect themselves. An SMS gateway signs in with its token and relays their texts, each on a line with its phone number.
- A line isn't linear if it anywhere multiplies x by x or divides by x, even if that would cancel, as in `0x*x + x = 7` or `x/(x - x + 1) = 7`. A pupil whose saved last good line is like that can still go on from it.
- A slip reproduces a line when making it on the last good line gives both sides, once their terms are collected. README.md says when they may be turned round. Having the same solution isn't enough. So from `3x + 5 = 20`, both `3x = 20 + 5` and `25 = 3x` are a sign slip, but `x = 25/3` is only called wrong.
- A slip is looked for only on the last good line, even if that was too long to quote and the reply showed the exercise in its place.
- The slips are the ten at the top of src/slips.stet. A wrong line that none of them explains, such as `5x = 7` from `5x = 35`, starts no practice, and the pupil just tries again.
- If several slips give the same line, the first in `Slip`'s list is named. A line that took two different slips is only called wrong.
- A term isn't said to have crossed the `=` if its kind, x terms or numbers, is on each side just as before. So from `5x + 6 = 41`, `6 - 41 = 5x` is a sign slip, but `5x = 6 - 41` is only called wrong.
- If only the x terms on one side changed, a multiplying slip is named only if that left one x or cleared their fraction, once collected. So from `9x - 5x = 28`, `3x = 28` is just bad arithmetic.
- No slip is named for subtracting the whole of a side from just one side, as in `5x = 0` from `5x = 35`, or for a wrong operation on the unwritten 1 in `x` or `-x`.
- A slip in removing brackets is looked for in one bracket of each term, and not in a bracket inside that.
- In the last step, x counts as divided by a number only in a term such as `x/3` or `0.5x`. In `2.5x` or `2x/3` it counts as multiplied.
- If only one side was multiplied, by more than 1 ignoring the sign, the practice is `x/a = b`. For any other factor it's `ax = b`. Both a and b are small whole numbers, a is at least 2, and the answer is whole. If adding or subtracting a term on one side gives the line too, as in `x = 14` from `x + x = 14`, it's `x - a = b`.
- If the term that kept its sign is negative once collected, the practice is `x - a = b`, and otherwise it's `x + a = b`. Both a and b are small positive whole numbers. That holds for x terms too, and whether or not the reply names the term. A bracket that holds x has the sign of its x term, so `2(9 - x)` is negative. If a number and an x term both kept their signs, the number decides.
- Outside the slip of changing one side, multiplying and dividing count as one operation (rule 7). So a term that's missed in dividing gets `x/2 + 1 = b`, and a bracket that's half divided gets `2(x + a) = b`.
- A practice that would have its problem's solution gets other small whole numbers, in the same form. A pupil who's already saved keeps the practice that they're on, even if it has that solution.
- A slip during practice is named, but starts no second detour.
- A line that's good for the problem, but is sent during practice, is called good and has to be sent again afterward. If a slip in the practice exercise gives that line too, the slip is named instead, even if the line is the problem's right answer.
- A reply names a term as it is once collected, and only if it's written just so, spaces aside, in the last good line or the line just sent. It must be a whole term, in a bracket or not, or the whole inside of a bracket. A subtracted term counts with its minus. So there's no `x/2` in `0.5x`, no `8` in `16 - 8`, and no `21/2` in `2 1/2`. A bracket that holds only numbers is never named.
- A reply that names a slip but no term begins "Check that line:", and its words make sense without the term.
- A line or a term that's too long to quote is left out of the reply, and never cut short.
- `1/2x` is half of x. `3x4` is refused, since x may have been meant as "times". So are powers, and a second `=`.
- A `·` directly between two digits is refused, since it may be a decimal point. The reply says to use `.` for that and `*` for times. Anywhere else it means times.
- A line that's refused changes nothing and starts no practice. If it has a fault in its form too, such as no `=`, the reply is about that fault and not about its `·` or its spaced x.
- Any kind of space is a space, a hyphen or a dash is a minus, and invisible characters are ignored. A character such as `½` is refused.
- `6 ÷ 1/2` and `6 / 1/2` divide 6 by a half, and are written back as `6 / (1/2)`. Those brackets count toward a line's 1,000 characters. Other divisions go from left to right, as in `6/1/2` and `6 ÷ 1 ÷ 2`.
- A line is quoted as it's saved, unless that wouldn't have the same two sides, once collected, when it's sent back. Then it loses the spaces beside each `/`, so `x = 56 ÷ 4÷2` is quoted as `x = 56/4/2`. An x that the added brackets would make look like times loses the space before it, as in `6 / (1/2.)x -1`. Whether a line is too long to quote goes by its saved spelling. A saved line that's now refused, such as `5 x (2) = 70`, may be refused when it's sent back.
- `x = 5/2`, `x = 2.5` and `x = 2 1/2` each finish a problem. `x = 10/4` is only a good step.
- Everyone gets the same problems in the same order: two on each of eight topics, which then come round again. A pupil who's already saved keeps the problem that they're on, even if its number now has another.
- SKIP gives the answer of the exercise that's left, in lowest terms.

### Hints
- HINT, or `?`, works on the last good line of the problem or the practice. HELP mentions it, and so does the reply that asks for an `=`.
- The next step is the first of these that applies:
  1. A whole side, left before right, is a bracket holding x, over a whole number above 1. Multiply both sides by that.
  2. A bracket holds x. Each term with such a bracket is replaced, where it stands, by its own simplified form.
  3. A side isn't simple. Simplify each side.
  4. Both sides have x. Remove the lower x term, counting its sign.
  5. A number is beside the x term. Remove it.
  6. x is multiplied by a fraction. Multiply both sides by its lowest denominator.
  7. Divide both sides by the number that multiplies x.
- Every step but the second simplifies both sides, and none swaps them. A simplified side has its x term and then its number, in lowest terms, with no zero unless the side is 0. The step's words write terms that way too.
- A side is already simple if it differs from that only in spaces, in the order of its terms, or by a decimal or a mixed number in place of a fraction. A mixed number has to be in lowest terms. So `6 - 0.5x` and `2 1/2x` are simple, but `1/2x`, `5*x`, `+5x`, `x + -6` and `2 2/4` aren't.
- A whole number that's written as a decimal isn't already simple. So `5x = 35.0` gets "simplify each side", and `(x + 1)/2.0` isn't a bracket over a whole number. `x = 7.0` still finishes a problem.
- A bracket holds x if x is written in it, even as in `2(x)` or `(x - x)`.
- In the second step, a term that comes to 0 is left out. The other terms keep their spelling, and get a space on each side of the signs between them. One that would be read another way if it were sent back, such as a saved `8 / 4/2`, loses its spaces.
- The step is "start again" if the last good line or the new one is too long to quote, or the words are over 50 characters. A line can be quoted in 40 characters, or 30 in practice. The exercise then becomes the last good line, but only once the pupil has had those words and sent HINT (rule 6).
- The first HINT gives the words, and the next takes the step. A step that would finish the exercise is never taken.
- Each "Not quite" after the first on a last good line gives what a first HINT would, and counts as giving the words. No other reply counts toward that.
- Whether the words were given, and whether there's been a "Not quite", start afresh with each good step (even the same line again), step taken or new exercise, and at no other time. Practice has its own. Both survive a restart, and a pupil who was saved before there were hints has neither.

### Checks
- The first "Not quite" on a last good line shows a check, if the line has the form of a finished answer. The check puts the pupil's number into the problem or the practice as it was set, and gives both sides. It doesn't count as giving a hint's words.
- Its three numbers are in lowest terms, as SKIP writes them.
- If the pupil wrote a decimal that isn't whole, each is an exact decimal if it has one, with a digit before the point and no trailing zeros. "Don't round." follows. Only a side whose decimal never ends is a fraction, so `x = 0.5` in `x/3 = 4` gets "The left is 1/6, but the right is 4."
- A check is shown only if it fits in one message with the usual prompt (rule 5). One that's too long in decimals is tried in fractions, still with "Don't round.". If it doesn't fit either way, the reply is "Not quite: that changes the answer." and the rest, as for any other line.
