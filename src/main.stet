// The command: it reads a site's file, and says what's in it.
import cli
import io
import ./site { Site }

// Chooses cable lengths and power splits that fill a stacked antenna's nulls.
data Options {
  site: cli.FileOrDash,  // the site's JSON file, or - for standard input
}

Options is cli.Cli { site as "SITE" }

const bad_input: u8 = 2

fn main() -> u8 {
  options = cli.read<Options>("nullfill") catch e { return cli.report(e) }
  site = Site.parse(io.reader_or_stdin(options.site.path()).read_all()) catch e {
    return io.report(bad_input, "nullfill: {e}")
  }

  Console.print("{site.panel_count()} panels")
  0
}
