# nullfill

nullfill helps a transmitter engineer fix poor television reception close to the tower. It chooses the power dividers and the feed cable lengths for an antenna that's a stack of panels.

The panels' waves add up toward the horizon, where most viewers are. At some angles below it they cancel instead, and each of those directions is called a *null*. Distant homes are all near the horizon, but a neighborhood near the tower is seen at a steeper angle. It can sit right in a null, and get a weak signal with the tower in plain view.

Giving the panels slightly different delays and shares of the power keeps them from canceling completely. That *fills* the null, and costs a little signal at the horizon. You say what field each neighborhood needs and how much loss you allow at the horizon, and nullfill searches for a design that meets those targets with the least loss.

## Design a feed

[examples/ridge.json](examples/ridge.json) describes a tower with eight panels and five neighborhoods. From the top of this project, build the program and run it on that file:

```sh
stet build
tmp/main examples/ridge.json
```

The report begins by saying whether the design is good enough:

```text
The best design found meets every target.
Neighborhoods covered: 5 of 5
Loss at the horizon: 0.52 dB, within the limit of 1.5 dB
```

The loss is measured from a perfect feed, which is even, lossless and aimed at the horizon, so it includes what the dividers and cables lose.

### What to build

```text
DIVIDERS
Divider  Kind        Fed by       Outputs' shares
D1       even 2-way  transmitter  1:1
D2       70/30       D1 output 1  70:30
D3       even 4-way  D1 output 2  1:1:1:1
D4       even 2-way  D2 output 1  1:1
D5       70/30       D4 output 1  70:30

CABLES, from the top panel down
Panel  Fed by       Length m  Steps  Power %  Phase °
    1  D5 output 2      5.23    523      4.8      0.0
    2  D3 output 1      4.66    466     11.8      9.4
    3  D5 output 1      3.83    383     11.4      7.0
    4  D4 output 2      4.09    409     16.5    -10.5
    5  D2 output 2      3.88    388     14.3    -23.1
    6  D3 output 2      3.79    379     11.8    -35.1
    7  D3 output 3      4.70    470     11.8    -21.7
    8  D3 output 4      5.20    520     11.7    -49.9
```

First join the dividers. Here the transmitter feeds D1, an even 2-way, whose first output feeds D2, a 70/30. A divider's outputs are numbered in the order of its shares, so D2's output 1 is the one that gets 70.

Then cut a cable for each panel. The top panel gets 5.23 m, which is 523 cutting steps, from output 2 of D5. The last two columns say what each panel should then receive. Its power is a percentage of the transmitter's. Its phase is at the channel's center, and is negative if it lags the top panel.

### How well it does

```text
MARGINS, in dB above the target
Neighborhood   Down °  Target dBu  Unfilled  566 MHz  569 MHz  572 MHz  Covered
Mill Quarter     4.01          98    -26.71    +0.24    +0.04    +0.06  yes
Old Town         7.65          98    -26.44    +0.63    +0.74    +0.94  yes
```

Each neighborhood has a row, with its angle below the horizontal and its margins at the channel's lower edge, center and upper edge. "Unfilled" is the least of those three with the perfect feed, which fills no null. So Mill Quarter would be almost 27 dB short, and with this design it just meets its target.

The report goes on to list any [dips inside the channel](#the-whole-channel) and the loss at the horizon at the three frequencies. It ends with the vertical pattern, which gives the signal's strength at each angle.

### Options and exit codes

`--starts 256` searches longer than the default of 64 starts, and `--seed 2` searches differently. `--full-pattern` prints the pattern from straight up to straight down.

The exit code is 0 if the design meets every target, and 1 if the best one found falls short, in which case it's still printed. It's 2 for bad input or dividers that can't feed the stack, and 3 if the output couldn't be written. If the reader of a pipe stops early, as `head` can, it's 141, with no message.

## Before you cut cable

- **Enter each divider's `delay_ns`,** with its adapters. Panels may be behind different numbers of dividers, and at UHF one nanosecond is about half a cycle. A missing delay is taken as 0. If that divider is fed by another, the summary ends with a line such as `No delay_ns given, so taken as 0: even 2-way, 70/30`, and the exit code is as it would be.
- **Put your safety margin in the target.** Fields are for free space and a clear line of sight, and the search fills only as much as the targets need.
- **"Covered" doesn't mean that the tower is in sight.** The target is a free-space field even beyond the radio horizon, so a place 200 km from a 220 m tower can get a "yes" that no receiver there would agree with.
- **Give a wide neighborhood as a stretch,** such as `"stretch": [[1200, 10], [2000, 10]]`. Only what's listed is protected, and filling one null can move it to a place that isn't listed.
- **The search may miss the best design.** More `--starts` search longer. On four cores each example takes about a second, 32 panels with ten stretches take from 15 seconds to a minute and a half, and 64 panels with 500 points take one to three minutes.
- **Many kept cables make a tall stack harder to search.** With all of a design's 32 or 64 cables kept, the search has taken up to ten times as long, and lost 0.2 to 0.9 dB more than that design did. It doesn't know how your dividers are connected now, so it can even fall short where that design didn't. If it does, try more `--starts`.

## The site's file

Start from a copy of [examples/ridge.json](examples/ridge.json). Heights are above the tower's base. Give `-` as the file to read standard input.

| Field | Meaning |
|-|-|
| `channel` | Its `center_mhz` and `width_mhz` |
| `power_kw` | The power going into the first divider |
| `antenna.height_m`, `spacing_m` | The height of the stack's middle, and the distance between panels' centers |
| `antenna.panel_gain_dbd` | One panel's gain over a dipole |
| `antenna.panel_pattern` | Pairs of degrees below the horizontal and relative field (0 to 1), from -90 to 90, or from 0 to 90 if it's symmetric |
| `antenna.reach_m` | The shortest cable run from the dividers to each panel, from the top down. This sets the number of panels |
| `antenna.keep_m` | Optional: for each panel from the top down, the length of the cable that stays on it, or `null` for a new one |
| `dividers` | Each kind's `name` and its outputs' power `shares`. Optional: the `count` in stock (1), `loss_db` (0) and `delay_ns` (0) |
| `cable` | Its `velocity_factor`, `loss_db_per_100m` and cutting `step_m` |
| `horizon` | The `max_loss_db` that you allow. Optional: `degrees_below` (the radio horizon over level ground) |
| `target_dbu` | The field strength that a neighborhood needs, in dBµV/m |
| `neighborhoods` | Each one's `name`, and either the `distance_m` and `height_m` of a point, or a `stretch`. Optional: its own `target_dbu` |

### Stretches

A stretch protects a whole road, hillside or tall building. It's two or more pairs of a distance and a height, and is every place on the straight lines from each pair to the next. Distances may rise, fall or repeat. It counts as one neighborhood, and is covered only if all of it is.

In [examples/old_town.json](examples/old_town.json), Old Town is the stretch `[[1200, 10], [2000, 10]]`. That site has only two panels and allows little loss, so its null can't be filled:

```sh
tmp/main examples/old_town.json
```

```text
MARGINS, in dB above the target
Neighborhood      Down °  Target dBu  Unfilled  566 MHz  569 MHz  572 MHz  Covered
Old Town      6.00..9.93          98      <-40    -9.53    -9.91   -10.32  NO

STRETCHES, at their weakest
Neighborhood  Distance m  Height m  Short %
Old Town            1629        10       69
```

A stretch's row has the least margin anywhere along it at each frequency, found to within 0.001 dB and erring low. Anything under -40 is printed as `<-40`. The second table says where it's weakest, and how much of its length is short anywhere in the channel, rounded up. [examples/plain.json](examples/plain.json) has a stretch of 6.3 km that can be covered.

### Keeping cables

To leave cables on the tower, give `antenna` a `keep_m`. [examples/new_estate.json](examples/new_estate.json) adds a neighborhood to the first example. It keeps that design's top six cables and asks for two new ones, with `"keep_m": [5.23, 4.66, 3.83, 4.09, 3.88, 3.79, null, null]`. The table of cables gets one more column, which ends like this:

```sh
tmp/main examples/new_estate.json
```

```text
Panel  Fed by       Length m  Steps  Power %  Phase °  Cable
    6  D5 output 3      3.79    379     16.6    -35.1  keep
    7  D5 output 2      4.26    426     16.5    -40.1  cut
    8  D5 output 4      5.21    521     16.4    -57.7  cut
```

A kept cable stays on its panel, but may be plugged into any divider output. It's taken to have the velocity factor and loss that `cable` gives. The dividers and the other cables are chosen around it. If the targets can't be met that way, the best design found that keeps it is printed, and the exit code is 1.

Like any cable, a kept one has to be a whole number of `step_m`, and at least its panel's `reach_m`. One that isn't is refused, and never rounded. To keep a cable that falls between steps, give a finer `step_m`, which the new cables will use too.

If you keep every cable, and your dividers can be wired to the panels in at most 100,000 ways, counting each output as different, the best of them all is printed, whatever `--seed` and `--starts` are. Exit code 1 then means that no wiring clears all of your targets and your limit by over 0.001 dB. Nine or more panels always have too many wirings. Trying them all usually takes about a second, but can take 20 seconds for each stretch that none of them fills.

## The whole channel

The horizon limit and every target have to hold at every frequency from edge to edge. The search, "Covered", the summary and the exit code all go by the worst figure in the channel, which is found to within 0.001 dB, erring safe.

A *dip* is a worst figure that's over 0.01 dB worse than at the center and both edges, or that fails where all three pass. In [examples/vhf.json](examples/vhf.json), Tower Road passes at all three frequencies, but isn't covered because of a dip at 54.9 MHz:

```sh
tmp/main examples/vhf.json
```

```text
Neighborhood  Down °  Target dBu  Unfilled  54 MHz  57 MHz  60 MHz  Covered
Tower Road     28.30          90     -3.99   +0.98   +5.74  +12.39  NO

DIPS INSIDE THE CHANNEL
Neighborhood   MHz  Margin
Tower Road    54.9   -1.33
```

Each neighborhood that has a dip gets a row there, whether or not it's covered. If the horizon has one, the summary gives its frequency after the loss.

## Limits

A stretch is refused as too costly to check if the stack is over 10,000 wavelengths tall, from the top panel's center to the bottom one's at the channel's center. Real stacks are under a hundred or so.

A site is refused as too costly to check if its delays span over 1,000 cycles of the channel's width, which is 167 microseconds at 6 MHz. The delays that are added up for this are:
- the longest reach or kept cable, and 16 cutting steps more
- for each panel but one, the slowest divider in stock, and the time that light takes to cross `spacing_m`.

A real station comes to a few cycles at most, and 10 km of cable to about 230.

## What's proved

- **The design can be built.** Each divider output feeds exactly one panel or divider, and each panel and divider leads back to the transmitter. Each cable is a whole number of steps, and reaches its panel.
- **A kept cable** is on its own panel, at exactly its length. Once it's read, a `keep_m` passes its check exactly when it has an entry for each panel, and each length is whole steps and reaches.
- **The margins and losses** are worked out for your site and the reported design, and the pattern is given the same two. The three frequencies are the channel's center and edges, to within 0.01 Hz.
- **The verdict follows from those figures.** A neighborhood is covered exactly when none of its margins, including its worst, is negative. A design is good exactly when all are covered and no loss at the horizon is over the limit. The count of covered neighborhoods agrees, and a failure that the three frequencies don't show counts as a dip. "Short %" is from 0 to 100, and is 0 exactly when the stretch is covered.
- **Nothing is skipped.** For the horizon and each point, the channel is cut into slices with no gaps. Each stretch is cut into pieces with no gaps, which are given the whole channel. A worst figure comes from a field that's no higher than the lower bound of any of those slices or pieces.
- **The exit code** is 0 or 1 only after the whole report is printed, and then 0 exactly when the design is good. `--help` is the one exception.
- **No start is forgotten.** Unless every wiring is tried, the design is made from the best of all the starts, as the search ranks them.

A proved check on every run confirms that the design has an output for each panel, and uses only dividers that are in stock.

## What's only tested

- **The figures.** Adding the right waves at the right frequencies, and printing the design, the figures and the pattern, are tested on random sites. A separate model builds what was printed and measures it.
- **The bounds.** The same model tests that the slices' and pieces' bounds are true at the right frequencies, that the pieces lie on the stretch, and that a worst figure is within 0.001 dB. It also tests a dip's frequency, the weakest place and the value of "Short %". A notch in a panel's pattern that's too narrow for floats is still found, but its margin may err lower.
- **The search.** Its ranking, its turning the best draft into the design, and its trying every wiring are compared with trying every design on stacks of two to five panels.
- **Reading your file,** the line about missing delays, and exit codes 2, 3 and 141 are tested. Sites at the ends of their ranges are tested to get a design that can be built, but their figures aren't measured.

Nothing proves that the program never crashes, or that it finds a good design whenever there is one. So exit code 1 doesn't prove that your targets can't be met.

`stet prove` checks the proofs, and `stet test --scripts` runs the tests, which include the examples on this page.
