# Notes

## Open questions
- **Should the other slips' practice follow the operation too (rule 7)?** Only the slip of changing one side has an exercise for each operation. A term that's missed in dividing, as in `x + 6 = 41/5` from `5x + 6 = 41`, gets `x/2 + 1 = b`, which is solved by multiplying. A bracket that's half divided gets `2(x + a) = b`. We count multiplying and dividing as one operation there.

## Rules that must always hold
1. If my line can be read, and is a linear equation with the same solution, it's accepted, whatever method I used. No other line is.
2. My numbers are never rounded, however long they are.
3. I'm only told that I made a slip if that slip gives the line that I sent.
4. After a practice exercise, I'm back on my problem at the line where I left it.
5. Every reply fits in one text message.
6. Work that I've had a reply to is never lost, and nobody else's texts change it.
7. My practice makes me do the very operation that I got wrong.
8. Whatever line was saved for me, I can go on from it.
9. Any term that I'm told to check is one that I can find in my last good line or my text.

## Other rules
- Pupils don't connect themselves. An SMS gateway signs in with its token and relays their texts, each on a line with its phone number.
- A line isn't linear if it anywhere multiplies x by x or divides by x, even if that would cancel, as in `0x*x + x = 7` or `x/(x - x + 1) = 7`. A pupil whose saved last good line is like that can still go on from it.
- A slip reproduces a line when making it on the last good line gives both sides, once their terms are collected, either way round. Having the same solution isn't enough. So from `3x + 5 = 20`, both `3x = 20 + 5` and `25 = 3x` are a sign slip, but `x = 25/3` is only called wrong.
- A slip is looked for only on the last good line, even if that was too long to quote and the reply showed the exercise in its place.
- The slips are the ten at the top of src/slips.stet. A wrong line that none of them explains, such as `5x = 7` from `5x = 35`, starts no practice, and the pupil just tries again.
- If several slips give the same line, the first in `Slip`'s list is named. A line that took two different slips is only called wrong.
- A term isn't said to have crossed the `=` if its kind, x terms or numbers, is on each side just as before. So from `5x + 6 = 41`, `6 - 41 = 5x` is a sign slip, but `5x = 6 - 41` is only called wrong.
- If only the x terms on one side changed, a multiplying slip is named only if that left one x or cleared their fraction, once collected. So from `9x - 5x = 28`, `3x = 28` is just bad arithmetic.
- No slip is named for subtracting the whole of a side from just one side, as in `5x = 0` from `5x = 35`, or for a wrong operation on the unwritten 1 in `x` or `-x`.
- A slip in removing brackets is looked for in one bracket of each term, and not in a bracket inside that.
- In the last step, x counts as divided by a number only in a term such as `x/3` or `0.5x`. In `2.5x` or `2x/3` it counts as multiplied.
- If only one side was multiplied, by more than 1 ignoring the sign, the practice is `x/a = b`. For any other factor it's `ax = b`. Both a and b are small whole numbers, a is at least 2, and the answer is whole. If adding or subtracting a term on one side gives the line too, as in `x = 14` from `x + x = 14`, it's `x - a = b`.
- A slip during practice is named, but starts no second detour.
- A line that's good for the problem, but is sent during practice, is called good and has to be sent again afterward. If a slip in the practice exercise gives that line too, the slip is named instead.
- A reply names a term as it is once collected, and only if it's written just so, spaces aside, in the last good line or the line just sent. It must be a whole term, in a bracket or not, or the whole inside of a bracket. A subtracted term counts with its minus. So there's no `x/2` in `0.5x`, no `8` in `16 - 8`, and no `21/2` in `2 1/2`. A bracket that holds only numbers is never named.
- A reply that names a slip but no term begins "Check that line:", and its words make sense without the term.
- A line or a term that's too long to quote is left out of the reply, and never cut short.
- `1/2x` is half of x. `3x4` is refused, since x may have been meant as "times". So are powers, and a second `=`.
- A `·` directly between two digits is refused, since it may be a decimal point. The reply says to use `.` for that and `*` for times. Anywhere else it means times.
- A line that's refused changes nothing and starts no practice. If it has a fault in its form too, such as no `=`, the reply is about that fault and not about its `·` or its spaced x.
- Any kind of space is a space, a hyphen or a dash is a minus, and invisible characters are ignored. A character such as `½` is refused.
- `6 ÷ 1/2` and `6 / 1/2` divide 6 by a half, and are written back as `6 / (1/2)`. Those brackets count toward a line's 1,000 characters. Other divisions go from left to right, as in `6/1/2` and `6 ÷ 1 ÷ 2`.
- `x = 5/2`, `x = 2.5` and `x = 2 1/2` each finish a problem. `x = 10/4` is only a good step.
- Everyone gets the same problems in the same order: two on each of eight topics, which then come round again with new numbers.
