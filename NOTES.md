# Notes

## Open questions about the spec
- **May dividers feed other dividers?** We assume so. They're joined directly to each other, in one place, and no output is left open or given a dummy load.
- **What is "the target"?** We take it as a field strength in dBµV/m, in free space. Terrain, buildings and ground reflections aren't entered, so the target has to allow for them.
- **How little is "little loss at the horizon"?** The engineer gives a limit, and it outranks coverage. Within it, we cover as many neighborhoods as we can, and then lose as little as we can.
- **Should a null be filled where no neighborhood is listed?** We assume not. A neighborhood is one point, in the direction that the panels face, and other angles may get weaker than they were.
- **Can a neighborhood beyond the radio horizon be covered?** We say so if its free-space field is enough, even at 200 km from a 220 m tower, since we don't know how high the tower's base is. The alternative is to take the ground as level, and refuse or flag such a place.
- **Is a loss of exactly the limit within it?** Rounding in the sums decides, so a feed that loses just its divider's 0.1 dB may be printed as 0.11, over a limit of 0.1, and a perfect one may be over a limit of 0. The alternative is to forgive a billionth of a decibel, which would loosen rule 6 by as much.

## Rules that must always hold
1. Each panel is fed by exactly one divider output, and each output feeds exactly one thing.
2. Every cable is a whole number of cutting steps, and is long enough to reach its panel.
3. A neighborhood is called covered only if it meets its target at the channel's center and at both edges.
4. A design uses only dividers that I have, and no more of them than I have.
5. If I build what's printed, I get the pattern and the margins that are printed.
6. I'm never told that a design is good when it loses more at the horizon than I allow, or leaves a neighborhood short.

## Other rules
- If some neighborhoods can't be covered, the rest of the allowed horizon loss is spent on bringing them closer to their targets.
- If no design found is within the horizon limit, the one that loses least is printed, and marked as over it.
- The horizon limit has to hold at the channel's center and both edges.
- Cables are tried up to two wavelengths past the longest reach, or 16 cutting steps if that's more. A cable may be longer again by the time that its divider output leads the slowest one. At least one cable is as short as it can be.
- The same file and options always give the same design.
- Margins are printed rounded down, and losses rounded up, to 0.01 dB. The verdict uses the unrounded figures, so a loss printed as 0.46 can be within a limit of 0.458. Where there's no signal at all, the level is -Infinity.
- "Unfilled" is the worst of the three frequencies among the margins, and the center in the pattern, as are the bars.
- A panel's power is a percentage of the transmitter's. Its phase is at the channel's center, and is negative if it lags the top panel.
- The pattern is the one seen from far away, but margins use each panel's true distance, so they can differ close to the tower. Both allow for an earth of 4/3 its radius.
- The pattern runs 3° past the horizon and every neighborhood, to the nearest row, in steps of 1° to 0.05° that are finer for a taller stack.
- A name has something visible in it. Two dividers' names have to differ by more than spacing, invisible or control characters, or how a letter is encoded. Different letters that look alike, such as a Latin and a Cyrillic a, count as different.
- A stack has at least two panels, and a divider has at least two outputs. Lengths have at most six decimal places. Unknown fields, and numbers far outside any real station's, are refused.
