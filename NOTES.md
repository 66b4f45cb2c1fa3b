# Notes

## Open questions about the spec
- **May dividers feed other dividers?** We assume so. They're joined directly to each other, in one place, and no output is left open or given a dummy load.
- **What is "the target"?** We take it as a field strength in dBµV/m, in free space. Terrain, buildings and ground reflections aren't entered, so the target has to allow for them.
- **How little is "little loss at the horizon"?** The engineer gives a limit, and it outranks coverage. Within it, we cover as many neighborhoods as we can, and then lose as little as we can.

## Rules that must always hold
1. Each panel is fed by exactly one divider output, and each output feeds exactly one thing.
2. Every cable is a whole number of cutting steps, and is long enough to reach its panel.
3. A neighborhood is called covered only if it meets its target at the channel's center and at both edges.
4. A design uses only dividers that I have, and no more of them than I have.
5. If I build what's printed, I get the pattern and the margins that are printed.
6. I'm never told that a design is good when it loses more at the horizon than I allow, or leaves a neighborhood short.
