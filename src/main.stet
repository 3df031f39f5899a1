// The command, which reads the three files, asks the library and prints its report.
import cli
import io
import system
import ./audit { Review }
import ./campaign { Campaign }
import ./invalid { Invalid }
import ./report

// Checks a campaign's price claims against past prices and sales.
data Options {
  campaign: cli.File,  // the products, platform rules and offers, in JSON
  prices: cli.File,    // the price list, in CSV
  sales: cli.File,     // the sales, in CSV
  csv: Bool,           // write a row for each claim, for a spreadsheet
}

Options is cli.Cli { campaign as "CAMPAIGN", prices as "PRICES", sales as "SALES" }

fn load<T: Owned>(file: cli.File, parse: fn(Str) -> T fails Invalid) -> T {
  source = io.read_text(file.path()) catch e { fail Invalid { message: e.unquoted() } }
  parse(source) catch e { fail Invalid { message: "{file}: {e}" } }
}

fn review_files(options: Options) -> List<Review> {
  var planned = load(options.campaign, source => Campaign.from_json(source))
  load(options.prices, source => planned.history.read_prices(source))
  load(options.sales, source => planned.history.read_sales(source))
  audit.review(planned)
}

fn stop(exit_code: u8, message: Str) -> u8 {
  io.report(exit_code, "claims: {system.unquoted_line(message)}")
}

fn main() -> u8 {
  options = cli.read<Options>("claims") catch e { return cli.report(e) }
  reviews = review_files(options) catch e { return stop(2, e.message) }
  output = if options.csv { report.as_csv(reviews) } else { report.as_text(reviews) }
  io.with_stdout(add => add(output)) catch e { return stop(3, "the report is incomplete: {e}") }

  if audit.count(reviews, :overstated) + audit.count(reviews, :unproven) == 0 { 0 } else { 1 }
}
