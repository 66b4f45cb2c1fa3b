# Reviews

## 2027-01-08, at 5496562

### Bug: with every cable kept, a five-panel stack falls short though a good design exists

    { "channel": { "center_mhz": 569, "width_mhz": 6 }, "power_kw": 1,
      "antenna": { "height_m": 220, "spacing_m": 1.05, "panel_gain_dbd": 8,
        "panel_pattern": [[0, 1], [30, 0.12], [90, 0.03]],
        "reach_m": [2, 2, 2, 2, 2], "keep_m": [2.49, 3.92, 2.73, 3.19, 2.29] },
      "dividers": [
        { "name": "2-way", "shares": [4, 3], "loss_db": 0.1, "delay_ns": 1.11 },
        { "name": "4-way", "shares": [2, 1, 3, 2], "loss_db": 0.1, "delay_ns": 1.43 }],
      "cable": { "velocity_factor": 0.88, "loss_db_per_100m": 2.9, "step_m": 0.01 },
      "horizon": { "max_loss_db": 2 }, "target_dbu": 98,
      "neighborhoods": [{ "name": "Mill Quarter", "distance_m": 3000, "height_m": 10 }] }

**The right answer** is a design that meets every target, and exit 0. The ticket says that with every cable kept, the dividers and their connections are chosen, and it gives exit 1 for when "the targets can't be met with the kept cables". Here they can. Feed the 4-way (D1) from the transmitter, and the 2-way (D2) from D1 output 2:

| Panel | 1 | 2 | 3 | 4 | 5 |
|-|-|-|-|-|-|
| Fed by | D2 output 1 | D2 output 2 | D1 output 1 | D1 output 4 | D1 output 3 |

By a separate model, that loses 1.64, 1.72 and 1.81 dB at the horizon, and Mill Quarter's margins are +4.95, +4.77 and +4.63.

**What it did.** It printed "FALLS SHORT" and "3.72 dB, OVER the limit of 2 dB", with D2 on D1 output 3, and exited with 1. It's the same for each `--seed` from 1 to 20, and with `--starts 16384` (54 seconds). The engineer would climb the tower to change a cable that could have stayed.

README.md says that the search may miss the best design, but warns of kept cables only on tall stacks, and its cure is more starts. This site has just 720 ways to be wired, and more starts don't help.

It's rare. Of 565 random sites with three to six panels, all cables kept and random dividers, six got a worse design than trying every wiring did, and in two of those it broke the horizon limit or left a neighborhood short where it needn't have. Of 150 with the first example's dividers, three got a worse one, by at most 0.06 dB.

### Known gaps, for the owner to decide

README.md or NOTES.md names each of these. All are changes to examples/ridge.json.
- **A divider with no `delay_ns` is taken to have none, and the report doesn't say so.** With the middle six panels and the delays left out, it prints 5 of 5 covered, 0.27 dB and exit 0. Built with the example's real delays, that design covers 4 and loses 2.65 dB, against a limit of 1.5. Should the field be required?
- **Filling the listed nulls can take reception from a place that had it.** As it stands, the example's design leaves 2490 m, 10 m high, 24.9 dB under the target at 572 MHz. Unfilled, that place is 2.3 dB or more over it. The pattern shows the dip, but nothing points it out.
- **A cable on the tower can't be kept if it's between steps.** 5.52 m with a step of 0.05 is refused. README's way around, a step of 0.01, then asks for new cables of 4.57 and 3.67 m, which aren't whole steps of 0.05. This is the open question in NOTES.md.
- **A place beyond the radio horizon is called covered.** One at 200 km, with a target of 41 dBu, gets +36 dB, "yes" and exit 0.
- **Keeping a tall stack's cables can give a worse design than the one that they came from.** With 64 panels and 31 points, the loss went from 1.93 to 2.16 dB, and the time from 13 to 105 seconds. From 12 to 32 panels it rose by at most 0.05 dB.

### Tried, with nothing found
- 400 random sites, with 2 to 12 panels, VHF and UHF, points, stretches and kept cables. A separate model built what was printed, and agreed on the wiring, stock, lengths, powers, phases, margins, "Short %", horizon loss, pattern and exit code.
- Keeping one to all of the example's cables, made up to 60 m longer, and 430 sites of 4 to 12 panels built around a known good design with the example's dividers. Each met its targets.
- 26 forms of `keep_m`, good and bad. Files that were empty, cut short, doubled, not UTF-8 or the program's own output. Repeated names and fields, and control characters in names.
- Stretches with 3,000 pairs, with no length, going over the same ground 200 times, passing through the antenna, or lying where the panels send nothing, and a pattern with 9,001 points. None took over 7 seconds.

### What's called proved
README.md said that every line of a stretch is halved without gaps, at each of the three frequencies. In a scratch copy, the claims of `weakest`, `Lowest.look_in`, `Piece.halves` and `margins_of` were still proved with the halfway place off the line, and with the upper edge reading the center's bound. README.md now calls those two things only tested. The program as committed gets both right.

## 2027-01-08, second review, at a586c95

I found no new bug in a design or a report. The code hasn't changed since the review above, so its bug is still open.

### Slight bug: `--help` has the wrong exit code when it can't be written

`tmp/main --help >/dev/full` should exit with 3, which README.md gives for output that couldn't be written. It says "The program couldn't write its standard output." and exits with 101. A report that can't be written does get 3.

### Known gaps, for the owner to decide

SPEC.md, README.md or NOTES.md names the rule behind each of these. All are changes to examples/ridge.json.

- **A design that "meets every target" can fail between the channel's center and an edge.** Only three frequencies are checked, as SPEC.md asks, and nothing warns of the rest. Should more be checked, or a dip be pointed out?
  - *At the horizon, with a long kept cable.* Give `"keep_m": [93, 93, 93, 93, null, null, null, null]` and a `loss_db_per_100m` of 0.5. It cuts the new cables to about 5 m, and prints a loss of 0.60 dB, 5 of 5 covered and exit 0. The stack's halves are 88 m of cable apart, so they add at just those three frequencies. By a separate model, **the horizon loses 22 dB at 567.5 and 570.5 MHz**, against a limit of 1.5. New cables of about 93 m cover all five and lose 0.86 dB at those frequencies too, but the search prefers the 0.60. With only the top cable kept, at 50 m, and the example's own cable loss, it also exits with 0, and Old Town is 4.4 dB short at 567.75 MHz.
  - *In a neighborhood, with nothing kept.* Give a center of 57 MHz, a spacing of 5.3, reaches of `[44, 39, 33, 28, 23, 17, 12, 7]`, one even 8-way divider (0.1 dB, 2 ns), a target of 92, and one neighborhood at 760 m, 10 m high. Its margins are +1.75, +3.37 and +9.69, with exit 0. Keep that design's cables and ask for a channel 0.01 MHz wide at 55.25 MHz, and the program itself prints -5.06. Of 426 good designs for random sites of 4 to 24 panels, 22 had a covered place over 0.5 dB short somewhere in the channel. The worst was 5.2 dB short, and the worst 15 were all VHF.
- **A limit that's just out of reach gets a design with no null fill at all.** With a `max_loss_db` of 0.25, it prints one that's over the limit anyway, at 0.27 dB, and leaves four neighborhoods 17 to 29 dB short. Adding 50 m to each reach does the same under the example's own limit. The report doesn't say what covering them would cost, which in the first case is 0.51 dB. It does say FALLS SHORT.
- **The search also misses on small stacks with only some cables kept, or none, if the step is coarse.** I worked out the best design in the search's range for 784 sites of three to six panels, with steps of 0.05 to 1 m, and set each limit 0.1 to 0.2 dB above its loss. The default search exited with 1 on 10 of the 299 that kept a cable, and on 3 of the other 485. All 13 had a step of 0.1 m or more. Unlike the bug above, more starts cured each one: ten by 1,024, and the rest by 4,096. The report doesn't suggest trying that.
  - For one, give a center of 207 MHz, a height of 400, a spacing of 2.9, reaches of `[8.8, 5.8, 3, 3, 5.8, 8.8]`, `"keep_m": [null, 6, null, 8, 8, null]`, a step of 1, and neighborhoods at 3200, 4320 and 4430 m, all 10 m high. The first is left 3.64 dB short, and seeds 1 to 20 all exit with 1. `--starts 4096` covers all three by over 1 dB, and loses 1.33 dB.

### Tried, with nothing found
- The ticket's promise that a site without `keep_m` gets the same output as before. On 60 random sites, it matched a build of f0ca9de byte for byte. On 432, at least one cable was as short as it could be.
- 133 sites with stretches that had been covered, with the limit set 0.2 dB above their loss and each stretch reversed and cut in two, both with and without about half of that design's cables kept. All were covered again.
- 243 sites with the limit tightened in the same way, both with and without more dividers in stock. Three fell short, and `--starts 1024` cured them.
- Steps from 0.000001 to 100 m, targets from -300 to 300, limits from 0 to 300, and horizons from straight up to straight down. No neighborhoods, no dividers, and up to 100 hopeless neighborhoods, which didn't cost the other five their coverage.
- A file with a byte order mark, with CRLF, in UTF-16 or nested a million deep. A link, a loop of links, a folder, a slow pipe, closed input and output, and odd options. Escape codes and right-to-left marks in names. One core gives the same output as four.
- 32 panels with 60 kinds of divider (23 seconds), 16 panels with 40 stretches (16 seconds), and 8 panels with 3,000 points (44 seconds).

As the issue asked, I didn't check again what README.md calls proved.
