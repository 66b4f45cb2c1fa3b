# Notes

## Open questions about the spec
None.

## Rules that must always hold
1. Each panel is fed by exactly one divider output, and each output feeds exactly one thing.
2. Every cable, kept or new, is a whole number of cutting steps, and is long enough to reach its panel.
3. A neighborhood is called covered only if it meets its target at every frequency in the channel. That goes further than SPEC.md's center and edges.
4. A design uses only dividers that I have, and no more of them than I have.
5. If I build what's printed, I get the pattern and the margins that are printed.
6. I'm never told that a design is good when it loses more at the horizon than I allow, or leaves a neighborhood short, at any frequency in the channel. Nor am I told that such a loss is within my limit.
7. A stretch is called covered only if every place on it meets its target at every frequency in the channel, however narrow a dip is.
8. If I build what's printed, no place on a stretch is weaker than its printed margins, at their frequencies.
9. In any design that's printed, a cable that I keep is on its own panel, at exactly the length that I gave.
10. With every cable kept and at most 100,000 wirings, exit 1 means that none clears all of my targets and my limit by over 0.001 dB.

## Other rules
- Dividers may feed dividers. They're joined directly to each other, in one place, and no output is left open or given a dummy load.
- The target is a field strength in free space, even beyond the radio horizon.
- The horizon limit outranks coverage. Within it, we cover as many neighborhoods as we can, and then lose as little as we can.
- The horizon limit forgives no rounding, so a feed that loses just its divider's 0.1 dB may be printed as 0.11, over a limit of 0.1.
- Only what's listed is protected. A neighborhood is a point or a stretch, in the direction that the panels face.
- A stretch is every place on the straight lines from each of its pairs to the next, with one target. It counts as one neighborhood, in the search and the summary, and its shortfall is its weakest place's.
- A stretch that's malformed, or given with `distance_m` or `height_m`, is refused. The message says which neighborhood, and has the word "stretch".
- A stretch's margin at each frequency is the least anywhere along it, to within 0.001 dB, erring low. Under -40 it's printed as `<-40`. Its "Down °" is its pairs' least and greatest angles.
- Because its margins err low, a stretch that clears its target by less than 0.0004 dB isn't covered.
- A stretch's weakest place is the weakest at any frequency in the channel, to the nearest meter. Where separate dips are within 0.001 dB, or both under -40, either will do.
- "Short %" is how much of a stretch's length, along its lines, is short anywhere in the channel, to within 0.1 and rounded up. It's 0 just when the stretch is covered. One with no length gets 0 or 100.
- If some neighborhoods can't be covered, the rest of the allowed horizon loss is spent on bringing them closer to their targets.
- If no design found is within the horizon limit, the one that loses least is printed, and marked as over it.
- A dip's margin or loss is rounded like any other, and its frequency to the nearest 0.1 MHz. Any frequency within 0.001 dB of the worst will do. Past 40 dB short or lost, neither has to be exact: a stretch's margin is `<-40`, and waves that cancel altogether give a point -Infinity, or the horizon Infinity.
- With no dip at the horizon, the summary gives the worst of the three frequencies' losses.
- New cables are tried up to two wavelengths past the longest reach or kept cable, or 16 cutting steps if that's more. A cable may be longer again by the time that its divider output leads the slowest one. Unless a cable is kept, at least one is as short as it can be.
- A kept cable may be plugged into any divider output, and has the velocity factor and loss of a new one. It's kept even if that leaves a neighborhood short or the horizon over its limit.
- In counting wirings, every output is different, even of an even divider, but two dividers of one kind are alike.
- If any cable is kept, the CABLES table ends with a column "Cable" that says `keep` or `cut`. A `keep_m` that's null, or has a null for each panel, is the same as none.
- A `keep_m` is refused unless it has an entry for each panel, and each is null or a length that obeys rule 2. One that's between steps, or under its reach, is never rounded. The message has "keep_m", and says what's wrong. Like a reach, a length may be in quotes.
- The summary names each kind of divider that has no `delay_ns` and is fed by another divider in the design, once, in my order. A `delay_ns` of 0 counts as given, and one of null is refused.
- The same file and options always give the same design.
- Margins are printed rounded down, and losses rounded up, to 0.01 dB. The verdict uses the unrounded figures, so a loss printed as 0.46 can be within a limit of 0.458. Where there's no signal at all, a point's level is -Infinity.
- "Unfilled" is the worst of the three frequencies among the margins, and the center in the pattern, as are the bars.
- A panel's power is a percentage of the transmitter's. Its phase is at the channel's center, and is negative if it lags the top panel.
- The pattern is the one seen from far away, but margins use each panel's true distance, so they can differ close to the tower. Both allow for an earth of 4/3 its radius.
- The pattern runs 3° past the horizon, every point and every pair of a stretch, to the nearest row, in steps of 1° to 0.05° that are finer for a taller stack.
- The pattern names a stretch on each row from the one nearest its least angle to the one nearest its greatest. A row's names are in order of their least angles.
- A name has something visible in it. Two dividers' names have to differ by more than spacing, invisible or control characters, or how a letter is encoded. Different letters that look alike, such as a Latin and a Cyrillic a, count as different.
- A stack has at least two panels, and a divider has at least two outputs. Lengths have at most six decimal places. Unknown fields, and numbers far outside any real station's, are refused.
