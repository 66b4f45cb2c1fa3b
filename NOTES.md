# Notes

## Open questions about the spec
None.

## Rules that must always hold
1. Each panel is fed by exactly one divider output, and each output feeds exactly one thing.
2. A design uses only dividers that I have, and no more of them than I have.
3. Every cable is a whole number of cutting steps, and is long enough to reach its panel. One that I keep is on its own panel, at exactly the length that I gave.
4. Nothing passes unless it passes at every frequency in the channel, which goes further than SPEC.md's center and edges. A neighborhood is called covered only if every place in it meets its target, however narrow a weak spot is. The loss at the horizon is called within my limit only if it is, and a design is called good only if both hold.
5. If I build what's printed, I get the pattern and the margins that are printed, and no place on a stretch is weaker than its margins, at their frequencies.
6. With every cable kept and at most 100,000 wirings, exit 1 means that none clears all of my targets and my limit by over 0.001 dB.

## Other rules

### Choosing a design
- The horizon limit outranks coverage, so if no design found is within it, the one that loses least is printed. Within it, we cover as many neighborhoods as we can, then bring the rest as close to their targets as we can, and then lose as little as we can. A stretch's shortfall is its weakest place's.
- Dividers are joined directly to each other, in one place, and no output is given a dummy load.
- New cables are tried up to two wavelengths past the longest reach or kept cable, or 16 cutting steps if that's more. A cable may be longer again by the time that its divider output leads the slowest one. Unless a cable is kept, at least one is as short as it can be.
- In counting wirings, two dividers of one kind are alike.
- The same file and options always give the same design.

### Reading the site's file
- A divider has at least two outputs, and a stack at least two panels. Unknown fields, and numbers far outside any real station's, are refused.
- A length has at most six decimal places, and may be in quotes.
- A `delay_ns` of 0 counts as given, and one of null is refused.
- A `keep_m` that's null, or has a null for each panel, is the same as none. If one is refused, the message has "keep_m", and says what's wrong.
- A stretch that's malformed, or given with `distance_m` or `height_m`, is refused. The message says which neighborhood, and has the word "stretch".
- A name has something visible in it. Two dividers' names have to differ by more than spacing, invisible or control characters, or how a letter is encoded. Different letters that look alike, such as a Latin and a Cyrillic a, count as different.

### The report
- Margins are printed rounded down, and losses rounded up, to 0.01 dB. The verdict uses the unrounded figures, so a loss printed as 0.46 can be within a limit of 0.458. It forgives no rounding in the sums, so a feed that loses just its divider's 0.1 dB may be printed as 0.11, over a limit of 0.1, and a stretch that clears its target by less than 0.0004 dB isn't covered.
- Past 40 dB short or lost, a worst figure and its frequency needn't be exact. Where there's no signal at all, a point's level is -Infinity, and the horizon's loss is Infinity.
- A dip's frequency is printed to the nearest 0.1 MHz, and any within 0.001 dB of the worst will do. With no dip at the horizon, the summary gives the worst of the three frequencies' losses.
- A stretch's weakest place is the weakest at any frequency in the channel, to the nearest meter. Where separate places are within 0.001 dB, or both under -40, either will do.
- "Short %" is measured along a stretch's lines, to within 0.1. A stretch with no length gets 0 or 100.
- A stretch's "Down °" is its pairs' least and greatest angles.
- The line about missing delays names each kind of divider once, in my order.

### The pattern
- Every neighborhood is taken to lie in the direction that the panels face.
- The pattern is the one seen from far away, but margins use each panel's true distance, so they can differ close to the tower. Both allow for an earth of 4/3 its radius.
- Its "Unfilled" column and its bars are for the channel's center.
- It runs 3° past the horizon, every point and every pair of a stretch, to the nearest row, in steps of 1° to 0.05° that are finer for a taller stack.
- It names a stretch on each row from the one nearest its least angle to the one nearest its greatest. A row's names are in order of their least angles.
