// Reviews a campaign, and picks out what its reports say.
import csv
import ../audit { Review }
import ../campaign { Campaign }
import ../report

// What the report says about the first offer's claim.
pub fn finding(campaign: Campaign) -> Text {
  text = report.as_text(audit.review(campaign)[..1])
  text.lines().filter(line => line.starts_with(" ")).map(line => line.trim()).join("\n")
}

pub fn contradictions(campaign: Campaign) -> List<Text> {
  finding(campaign).lines().filter_map(line => "{try line.strip_prefix("contradicted by ")}")
}

// The reasons in the spreadsheet's first row.
pub fn csv_reasons(campaign: Campaign) -> Text {
  csv.rows(report.as_csv(audit.review(campaign)), ',')[1][7]
}

// Whether the reports give this reason. They have to agree.
pub fn gives_reason(reviews: [Review], reason: Str) -> Bool {
  is_given = report.as_text(reviews).contains(reason)
  expect report.as_csv(reviews).contains(reason) == is_given
  is_given
}

// A line for each of the first offer's claims, with its verdict and its days of the month.
pub fn verdicts(campaign: Campaign) -> List<Text> {
  audit.review(campaign)[0].findings.map(finding => {
    var line: Text = finding.judgment.verdict.name
    for run in finding.judgment.contradictions {
      line += ", {run.sku} {run.channel} {run.from.day}-{run.to.day}"
    }

    for gap in finding.judgment.gaps { line += ", no {gap.channel} {gap.from.day}-{gap.to.day}" }
    line
  })
}
