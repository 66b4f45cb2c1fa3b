// Prints a design, for the tests that read its report or have the model build it.
import ./coverage { Coverage }
import ./harness { Harness }
import ./model { Feed }
import ./report
import ./site { Site }

pub fn report_on(site: Site, harness: Harness) -> Text {
  report.render(site, harness, Coverage.of(site, harness.drives(site)))
}

// The model sees only the text, so these owe nothing to the program's own sums.
pub fn feeds_as_printed(site: Site, harness: Harness) -> List<Feed> {
  model.build(site, report_on(site, harness))
}
