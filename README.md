# nullfill

Chooses power dividers and feed cable lengths for a stacked television antenna, so that nearby neighborhoods don't fall in its nulls. It prints what to build, each neighborhood's margin at the channel's center and both edges and at any dip between them, the loss at the horizon, and the vertical pattern.

    stet build
    tmp/main examples/ridge.json
    tmp/main examples/plain.json
    tmp/main examples/ridge.json --starts 256 --seed 2 --full-pattern

Part of what the first run prints:

    Neighborhood   Down °  Target dBu  Unfilled  566 MHz  569 MHz  572 MHz  Covered
    Mill Quarter     4.01          98    -26.71    +0.24    +0.04    +0.06  yes
    Old Town         7.65          98    -26.44    +0.63    +0.74    +0.94  yes

"Unfilled" is the least of the three margins for the same stack with a perfect feed: even, lossless and aimed at the horizon. The loss at the horizon is measured from that feed, so it includes what the dividers and cables lose.

The exit code is 0 if the design meets every target, 1 if the best one found falls short (it's still printed), 2 for bad input or dividers that can't feed the stack, and 3 if the output couldn't be written. If the reader of a pipe stops early, as `head` can, it's 141, with no message.

## The site's file

Start from [examples/ridge.json](examples/ridge.json). Heights are above the tower's base. Give `-` as the file to read standard input.

| Field | Meaning |
|-|-|
| `channel` | Its `center_mhz` and `width_mhz` |
| `power_kw` | The power going into the first divider |
| `antenna.height_m`, `spacing_m` | The height of the stack's middle, and the distance between panels' centers |
| `antenna.panel_gain_dbd` | One panel's gain over a dipole |
| `antenna.panel_pattern` | Pairs of degrees below the horizontal and relative field (0 to 1), from -90 to 90, or from 0 to 90 if it's symmetric |
| `antenna.reach_m` | The shortest cable run from the dividers to each panel, from the top down. This sets the number of panels |
| `antenna.keep_m` | Optional: for each panel from the top down, the length of the cable that stays on it, or `null` for a new one |
| `dividers` | Each kind's `name` and its outputs' power `shares`. Optional: the `count` in stock (1), `loss_db` (0) and `delay_ns` (0) |
| `cable` | Its `velocity_factor`, `loss_db_per_100m` and cutting `step_m` |
| `horizon` | The `max_loss_db` that you allow. Optional: `degrees_below` (the radio horizon over level ground) |
| `target_dbu` | The field strength that a neighborhood needs, in dBµV/m |
| `neighborhoods` | Each one's `name`, and either the `distance_m` and `height_m` of a point, or a `stretch`. Optional: its own `target_dbu` |

## Stretches

A stretch is two or more pairs of a distance and a height, and is every place on the straight lines from each pair to the next. Distances may rise, fall or repeat.

    { "name": "Old Town", "stretch": [[1200, 10], [2000, 10]] },
    { "name": "Tower Flats", "stretch": [[1500, 0], [1500, 70]], "target_dbu": 95 }

It counts as one neighborhood, and is covered only if all of it is. Its row has the least margin anywhere along it at each frequency, found to within 0.001 dB and erring low, or `<-40` for anything under that. A second table says where it's weakest, and how much of its length is short anywhere in the channel, rounded up:

    Neighborhood      Down °  Target dBu  Unfilled  566 MHz  569 MHz  572 MHz  Covered
    Old Town      6.00..9.93          98      <-40    -9.53    -9.91   -10.32  NO

    Neighborhood  Distance m  Height m  Short %
    Old Town            1629        10       69

A stretch is refused as too costly to check if the stack is over 10,000 wavelengths tall, from the top panel's center to the bottom one's at the channel's center. Real stacks are under a hundred or so.

## The whole channel

The horizon limit and every target have to hold at every frequency from edge to edge. The search, "Covered", the summary and the exit code all go by the worst figure in the channel, which is found to within 0.001 dB, erring safe. The columns show the center and the edges.

A *dip* is a worst figure that's over 0.01 dB worse than at all three of those, or that fails where they all pass. The summary gives the frequency of a dip at the horizon, and each neighborhood that has one gets a row after the margins, whether or not it's covered:

    Loss at the horizon: 5.62 dB at 570.4 MHz, OVER the limit of 1.5 dB

    DIPS INSIDE THE CHANNEL
    Neighborhood   MHz  Margin
    Tower Road    54.9   -1.33

A site is refused as too costly to check if its delays span over 1,000 cycles of the channel's width, which is 167 microseconds at 6 MHz. The delays that are added up for this are:
- the longest reach or kept cable, and 16 cutting steps more
- for each panel but one, the slowest divider in stock, and the time that light takes to cross `spacing_m`.

A real station comes to a few cycles at most, and 10 km of cable to about 230.

## Keeping cables

To leave cables on the tower, give `antenna` a `keep_m`, with an entry for each panel. This keeps the top panel's 3.7 m cable, and asks for a new one below it:

    "reach_m": [3.45, 2.05], "keep_m": [3.7, null]

A kept cable stays on its panel, but may be plugged into any divider output. It's taken to have the velocity factor and loss that `cable` gives. The dividers and the other cables are chosen around it. If the targets can't be met that way, the best design found that keeps it is printed, and the exit code is 1. The table of cables gets one more column:

    Panel  Fed by       Length m  Steps  Power %  Phase °  Cable
        1  D1 output 2      3.70     74     18.8      0.0  keep
        2  D1 output 1      3.25     65     75.9    -10.6  cut

If you keep every cable, and your dividers can be wired to the panels in at most 100,000 ways, counting each output as different, the best of them all is printed, whatever `--seed` and `--starts` are. Exit code 1 then means that no wiring clears all of your targets and your limit by over 0.001 dB. Nine or more panels always have too many wirings. Trying them all usually takes about a second, but can take 20 seconds for each stretch that none of them fills.

Like any cable, a kept one has to be a whole number of `step_m`, and at least its panel's `reach_m`. One that isn't is refused, and never rounded. To keep a cable that falls between steps, give a finer `step_m`, which the new cables will use too.

## Before you cut cable

- **Enter each divider's `delay_ns`,** with its adapters. Panels may be behind different numbers of dividers, and at UHF one nanosecond is about half a cycle. A missing delay is taken as 0. If that divider is fed by another, the summary ends with a line such as `No delay_ns given, so taken as 0: even 2-way, 70/30`, and the exit code is as it would be.
- **Put your safety margin in the target.** Fields are for free space and a clear line of sight, and the search fills only as much as the targets need.
- **"Covered" doesn't mean that the tower is in sight.** The target is a free-space field even beyond the radio horizon, so a place 200 km from a 220 m tower can get a "yes" that no receiver there would agree with.
- **Give a wide neighborhood as a stretch,** such as `"stretch": [[1200, 10], [2000, 10]]`. Only what's listed is protected, and filling one null can move it to a place that isn't listed.
- **The search may miss the best design.** More `--starts` search longer. On four cores each example takes about a second, 32 panels with ten stretches take from 15 seconds to a minute and a half, and 64 panels with 500 points take one to three minutes.
- **Many kept cables make a tall stack harder to search.** With all of a design's 32 or 64 cables kept, the search has taken up to ten times as long, and lost 0.2 to 0.9 dB more than that design did. It doesn't know how your dividers are connected now, so it can even fall short where that design didn't. If it does, try more `--starts`.

## What's proved, and what isn't

Proved:
- **The wiring.** In the design that's reported, each divider output feeds exactly one panel or one other divider, no panel hangs on an output that doesn't exist, and every divider leads back to the transmitter.
- **The cables.** Each panel has a cable that's a whole number of cutting steps, and long enough to reach.
- **Kept cables.** In the design that's reported, each cable that you keep is on its own panel, at exactly its length. Once it's been read, a `keep_m` is accepted exactly when it has an entry for each panel, and each length is whole steps and reaches.
- **One design.** The margins and losses are worked out for your site and the design that's reported, and the pattern is given the same site and design.
- **The three frequencies** are the channel's center and its two edges, to within 0.01 Hz, for any width. That the waves are added up at those frequencies is only tested.
- **The verdict.** A neighborhood is covered exactly when neither its worst margin nor any of its three is negative. A design is good exactly when all are covered, and the horizon's worst loss and its three are within the limit. The count of covered neighborhoods agrees with those figures, and a worst figure that fails where its three pass always counts as a dip.
- **No part of the channel is skipped.** For the horizon and for each point, the channel is cut into slices that join from edge to edge, and the worst figure comes from a field that's no higher than any slice's lower bound. A stretch's worst margin comes from a survey that's given the whole channel. That each bound is true, that the right waves are added, and that the figure is within 0.001 dB and has the right frequency, are only tested.
- **No part of a stretch is skipped.** Each of its lines is cut into pieces that join end to end, and its margins come from a field that's no higher than any piece's lower bound. That the pieces lie on the line, that each bound is true and is for the right frequencies, and that the margins are worked out from that field to within 0.001 dB, are only tested.
- **"Short %"** is from 0 to 100, and is 0 exactly when the stretch is covered. Its value otherwise, and the weakest place, are only tested.
- **The exit code.** Apart from `--help`, the command exits with 0 or 1 only after printing the whole report and pattern, and then with 0 exactly when the design is good.
- **No start is forgotten.** Unless every wiring is tried, however many `--starts` you ask for, the design is made from the best of their results, as the search ranks them. The ranking itself, and that the design has that result's dividers and lengths, are only tested.

These proofs stop short of reading your file, working out the figures from the waves, and writing the report and the pattern, which are only tested. Nor do they say that a good design is found whenever there is one, or that the program never crashes. So exit code 1 doesn't prove that your targets can't be met, even on a small stack. Where every wiring is tried it does mean that, but this too is only tested.

Checked on every run: the design has as many outputs for panels as the stack has panels, and uses only dividers that are in stock. It's proved that no report is printed without this check, and that the check counts the stock correctly.

Only tested:
- Working out the margins, losses and pattern, and printing them and the design. On random sites, a separate model builds what the command printed, measures it, and compares the powers, phases, margins, losses, dips, pattern and summary. It tunes across the channel, stopping at the bottom of each dip. The sums are also compared with textbook formulas.
- The bounds on a stretch. They come from how fast each panel's wave can change along a piece, and from every corner of its pattern, so they don't depend on a sample landing in a dip. The model walks random stretches, stopping at each corner and at the bottom of each dip, and compares the margins, the weakest place and "Short %". Its patterns have notches down to a billionth of a degree wide. One that's too narrow for floats to tell its sides apart is still found, but its margin may err lower than 0.001 dB.
- The search. It finds a tree of dividers whenever the stock can make one. On a three-panel stack, and on a two-panel one with stretches, it's compared with trying every design, also where the targets or the horizon's limit can't be met, and with one, two or all three cables kept. On 13 panels, keeping a design's cables has to give one within 0.05 dB of it. On random sites with slow dividers, it has to keep a horizon limit that a harness of equal delays keeps by 0.1 dB.
- Trying every wiring. The list of wirings is compared with a separate count, and on random sites of two to five panels, the design is compared with every other.
- The line about missing delays, on random sites, and exit code 3, on a full disk.
- Reading the site's file. Sites whose numbers are at the ends of their ranges, unless they're refused as too costly, still get a design that can be built, but its figures aren't compared with the model's.
