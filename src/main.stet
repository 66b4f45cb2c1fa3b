// The command: it reads a site's file, searches for a design, and prints it.
import cli
import io
import ./coverage { Coverage }
import ./pattern
import ./report
import ./search
import ./site { Site }

// Chooses cable lengths and power splits that fill a stacked antenna's nulls.
data Options {
  site: cli.FileOrDash,  // the site's JSON file, or - for standard input
  starts: Starts = 64,   // how many times to search. More take longer, and may find a better design
  seed: Int = 1,         // another seed searches differently
  full_pattern: Bool,    // print the pattern from straight up to straight down
}

type Starts = Int where it >= 1

Options is cli.Cli { site as "SITE" }

const falls_short: u8 = 1
const bad_input: u8 = 2
const output_lost: u8 = 3

fn main() -> u8 {
  options = cli.read<Options>("nullfill") catch e { return cli.report(e) }
  site = Site.parse(io.reader_or_stdin(options.site.path()).read_all()) catch e {
    return io.report(bad_input, "nullfill: {e}")
  }

  harness = search.best_harness(site, options.starts, options.seed) else return io.report(
    bad_input,
    "nullfill: the dividers in stock can't be joined to give exactly {site.panel_count()} outputs",
  )

  drives = harness.drives(site)
  coverage = Coverage.of(site, drives)
  output = report.render(site, harness, coverage)
    + "\n"
    + pattern.render(site, drives, options.full_pattern)
  io.with_stdout(add => add(output)) catch e {
    return io.report(output_lost, "nullfill: the output is incomplete: {e}")
  }

  if coverage.is_good(site) { 0 } else { falls_short }
}
