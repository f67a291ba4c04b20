# Notes

## Open questions
None.

## Rules that must always hold
1. If my line can be read, and is a linear equation with the same solution, it's accepted, whatever method I used. No other line is.
2. My numbers are never rounded, however long they are.
3. I'm only told that I made a slip if that slip gives the line that I sent. For a crossing, that's my line as written, unless my x changed sides.
4. Any term that I'm told to check is one that I can find in my last good line or my text.
5. My practice makes me do the very operation that I got wrong, and a new one never has my problem's answer. After it, I'm back on my problem at the line where I left it.
6. Whatever line was saved for me, I can go on from it. A line that I'm told to go on from is never called wrong, or a slip, when I send it back.
7. A line that a hint gives me has my exercise's solution, and follows from my last good line by the step that its words name. From any line, repeating HINT brings me to the last step, and never takes it for me.
8. A check puts my own number into the exercise that I'm on. Showing it changes nothing about how my line is marked, where I go on from, or when I get a hint.
9. Every reply fits in one text message.
10. Work that I've had a reply to is never lost, and nobody else's texts change it.

## Other rules

### Reading a line
- Any kind of space is a space, a hyphen or a dash is a minus, and invisible characters are ignored. Powers, a second `=` and characters such as `½` are refused.
- A line isn't linear if it anywhere multiplies x by x or divides by x, even if that would cancel, as in `0x*x + x = 7` or `x/(x - x + 1) = 7`.
- A `·` means times, but is refused directly between two digits, where it may be a decimal point. The reply says to use `.` for that and `*` for times.
- An x that may mean times is refused in two places. One is before a digit, as in `3x4` or `3 x 4`. The other is when it has a space on each side, comes after a digit or `)`, and comes before `(` or a minus with no space after it, as in `35 x (1/5)` and `3 x -1`. Every other x is the unknown, even in `3x(4)` or `3 x - 1`.
- A line that's refused changes nothing. If it has two meanings and a fault in its form too, such as no `=`, the reply is about that fault.
- `1/2x` is half of x. `6 ÷ 1/2` and `6 / 1/2` divide 6 by a half, and are saved as `6 / (1/2)`. Those brackets count toward a line's 1,000 characters. Other divisions go from left to right, as in `6/1/2` and `6 ÷ 1 ÷ 2`.
- `x = 5/2`, `x = 2.5`, `x = 2 1/2` and `x = 7.0` each have a finished answer's form. `x = 10/4` is only a good step.

### Slips
- A slip gives a line when making it on the last good line gives both sides, once their terms are collected. They may be either way round, but having the same solution isn't enough. So from `3x + 5 = 20`, both `3x = 20 + 5` and `25 = 3x` are a crossing, but `x = 25/3` is only called wrong.
- A crossing has to show in the pupil's two lines. It may be turned round only if, once collected, x was on just one side and is now on just the other. And a term hasn't crossed if its kind, x terms or numbers, is on each side just as before. So from `5x + 6 = 41`, `47 = 5x` and `6 - 41 = 5x` are crossings, but `-5x = 47` and `5x = 6 - 41` are only called wrong.
- A slip is looked for only on the last good line, even if that was too long to quote.
- A wrong line that no one slip explains, such as `5x = 7` from `5x = 35`, or one that took two slips, starts no practice.
- If only the x terms on one side changed, a multiplying slip is named only if that left one x or cleared their fraction, once collected. So from `9x - 5x = 28`, `3x = 28` is just bad arithmetic.
- No slip is named for subtracting the whole of a side from just one side, as in `5x = 0` from `5x = 35`, or for a wrong operation on the unwritten 1 in `x` or `-x`.
- A slip in removing brackets is looked for in one bracket of each term, and not in a bracket inside that.
- In the last step, x counts as divided by a number only in a term such as `x/3` or `0.5x`. In `2.5x` or `2x/3` it counts as multiplied.
- A reply names a term as it is once collected, and only if it's written just so, spaces aside, in the last good line or the line just sent. It must be a whole term, in a bracket or not, or the whole inside of a bracket. A subtracted term counts with its minus. So there's no `x/2` in `0.5x`, no `8` in `16 - 8`, and no `21/2` in `2 1/2`. A bracket that holds only numbers is never named, and nor is a term that's too long for the reply. With no term, the reply begins "Check that line:", and its words make sense without one.

### Practice
- A practice has small positive whole numbers for a and b, and a whole answer. If it would have its problem's solution, it gets other numbers in the same form. The form depends on the slip:
  - A crossing gets `x - a = b` if its term is negative once collected, and otherwise `x + a = b`. That holds for x terms too, and whether or not the reply names the term. A bracket that holds x has the sign of its x term, so `2(9 - x)` is negative. If a number and an x term both kept their signs, the number decides.
  - Changing only one side gets `x - a = b` if adding or subtracting a term gives the line, as in `x = 14` from `x + x = 14`. Otherwise it gets `x/a = b` for a factor of more than 1, ignoring the sign, and `ax = b` for any other. There a is at least 2.
  - In the other slips, multiplying and dividing count as one operation (rule 5). So a term that's missed in dividing gets `x/2 + 1 = b`, and a bracket that's half divided gets `2(x + a) = b`.
- A slip during practice is named, but starts no second one. That holds even if the line is good for the problem, or is its right answer. If no slip gives such a line, and it's wrong for the practice, it's called good for the problem and has to be sent again afterward.

### Quotes
- A reply quotes the last good line if its saved spelling has at most 40 characters, or 30 in practice. Otherwise it gives the exercise, and never cuts a line short.
- What's quoted keeps its spelling unless it would be misread when it's sent back, and then it loses spaces:
  - A line that wouldn't have the same two sides, once collected, loses the spaces beside each `/`. So `x = 56 ÷ 4÷2` is quoted as `x = 56/4/2`.
  - An x that added brackets would make look like times loses the space before it, as in `6 / (1/2.)x -1`.
  - A term that a hint carries over loses all its spaces if it would be grouped another way, as a saved `8 / 4/2` would.

### Pupils who were saved by an earlier version
- They keep their problem, their practice and their last good line, even ones that wouldn't be set or accepted today. Such a line, like `5 x (2) = 70` or `0x*x + x = 7`, may be refused when it's sent back.

### Hints
- HINT works on the last good line. HELP mentions it, and so does the reply that asks for an `=`.
- The next step is the first of these that applies:
  1. A whole side, left before right, is a bracket holding x, over a whole number above 1. Multiply both sides by that.
  2. A bracket holds x. Each term with such a bracket is replaced, where it stands, by its own simplified form.
  3. A side isn't simple. Simplify each side.
  4. Both sides have x. Remove the lower x term, counting its sign.
  5. A number is beside the x term. Remove it.
  6. x is multiplied by a fraction. Multiply both sides by its lowest denominator.
  7. Divide both sides by the number that multiplies x.
- Every step but the second simplifies both sides, and none swaps them. A simplified side has its x term and then its number, in lowest terms, with no zero unless the side is 0. The step's words write terms that way too.
- A side is already simple if it differs from that only in spaces, in the order of its terms, or by a decimal or a mixed number in place of a fraction. A mixed number has to be in lowest terms. So `6 - 0.5x` and `2 1/2x` are simple, but `1/2x`, `5*x`, `+5x`, `x + -6` and `2 2/4` aren't.
- A whole number that's written as a decimal isn't already simple. So `5x = 35.0` gets "simplify each side", and `(x + 1)/2.0` isn't a bracket over a whole number.
- A bracket holds x if x is written in it, even as in `2(x)` or `(x - x)`.
- In the second step, a term that comes to 0 is left out. The other terms keep their spelling, and get a space on each side of the signs between them.
- The step is "start again" if the last good line or the new one is too long to quote, or the words are over 50 characters. The exercise then becomes the last good line, but only once the pupil has had those words and sent HINT (rule 10).
- Each "Not quite" after the first on a last good line gives what a first HINT would, and counts as giving the words. No other reply counts toward that.
- Whether the words were given, and whether there's been a "Not quite", start afresh with each good step (even the same line again), step taken or new exercise, and at no other time. Practice has its own. Both survive a restart, and a pupil who was saved before there were hints has neither.

### Checks
- The first "Not quite" on a last good line shows a check, if the line has the form of a finished answer. Its three numbers are in lowest terms, as SKIP writes them.
- If the pupil wrote a decimal that isn't whole, each is an exact decimal if it has one, with a digit before the point and no trailing zeros. "Don't round." follows. Only a side whose decimal never ends is a fraction, so `x = 0.5` in `x/3 = 4` gets "The left is 1/6, but the right is 4."
- A check is shown only if it fits in one message with the usual prompt (rule 9). One that's too long in decimals is tried in fractions, still with "Don't round.". If it doesn't fit either way, the reply is "Not quite: that changes the answer." and the rest, as for any other line.
