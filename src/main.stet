// The command: it reads a site's file, searches for a design, and prints it.
import cli
import io
import ./coverage { Coverage }
import ./harness { Harness, can_be_built, keeps_cables }
import ./pattern
import ./report
import ./search
import ./site_file

// Chooses cable lengths and power splits that fill a stacked antenna's nulls.
data Options {
  site: cli.FileOrDash,  // the site's JSON file, or - for standard input
  starts: Starts = 64,   // how many times to search. More take longer, and may find a better design
  seed: Int = 1,         // another seed searches differently
  full_pattern: Bool,    // print the pattern from straight up to straight down
}

type Starts = Int where it >= 1

Options is cli.Cli { site as "SITE" }

const falls_short: u8 = 1
const bad_input: u8 = 2
const output_lost: u8 = 3

// The report is on the site that was read, and on a design that can be built there.
claim before report.render(site, harness, _) {
  can_be_built(site, harness)
    and any site_file.parse(_) returned entered { identical(site, entered) }
}

// Each kept cable is on its own panel in that design, at exactly its length.
claim before report.render(site, harness, _) { keeps_cables(site, harness) }

// The design is the one that the search chose, with the starts and the seed that were asked for.
claim before report.render(site, harness, _) {
  any cli.read<Options>(_) returned options {
    any search.best_harness(searched, starts, seed) returned some(found) {
      identical(searched, site)
        and starts == options.starts
        and seed == options.seed
        and identical(found, harness)
    }
  }
}

// The margins and the pattern are both worked out from the design that's in the report.
claim before report.render(site, harness, coverage) {
  identical(coverage, Coverage.of(site, harness.drives(site)))
}

claim before pattern.render(site, drives, _) {
  any report.render(reported_site, harness, _) returned _ {
    identical(site, reported_site) and identical(drives, harness.drives(site))
  }
}

fn main() -> u8 {
  // Apart from --help, exit codes 0 and 1 come with the whole report and pattern, and 0 is just for
  // a good design.
  claim if (result == 0 or result == 1)
      and not (cli.read<Options> failed cli.Error { reason: :help, .. }) {
    any report.render(site, _, coverage) returned design {
      any pattern.render(_, _, _) returned chart {
        io.printed() == design.bytes + ['\n'] + chart.bytes
          and (result == 0) == coverage.is_good(site)
      }
    }
  }

  // If the library printed the help, it would choose the exit code for losing it.
  options = cli.read<Options>("nullfill", prints_help: false) catch e {
    if e.reason is not :help { return cli.report(e) }
    return deliver(e.help.map(line => "{line}\n").join(""), 0)
  }

  site = site_file.parse(io.reader_or_stdin(options.site.path()).read_all()) catch e {
    return io.report(bad_input, "nullfill: {e}")
  }

  harness = search.best_harness(site, options.starts, options.seed) else return io.report(
    bad_input,
    "nullfill: the dividers in stock can't be joined to give exactly {site.panel_count()} outputs",
  )

  drives = harness.drives(site)
  coverage = Coverage.of(site, drives)
  output = report.render(site, harness, coverage)
    + "\n"
    + pattern.render(site, drives, options.full_pattern)
  deliver(output, if coverage.is_good(site) { 0 } else { falls_short })
}

// Returns the code to exit with, which is `code` only if all of the output was written.
fn deliver(output: Str, code: u8) -> u8 {
  io.with_stdout(add => add(output)) catch e {
    return io.report(output_lost, "nullfill: the output is incomplete: {e}")
  }

  code
}
