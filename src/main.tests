// These tests run the real main on a simulated machine.
import tasks
import server/scenarios { CommandResult, run_command, start_command, write_file }
import ./testing/helpers { prices_header, sales_header }

const example_campaign: [u8] = embed "../example/campaign.json"
const example_prices: [u8] = embed "../example/prices.csv"
const example_sales: [u8] = embed "../example/sales.csv"
const example_report: [u8] = embed "../example/report.txt"

fn with_example(scene: fn()) {
  scenarios.run(main, autostart: false, () => {
    write_file("campaign", example_campaign)
    write_file("prices", example_prices)
    write_file("sales", example_sales)
    scene()
  })
}

test "the example gives its report, and exits with 1" with scenarios {
  with_example(() => {
    expect run_command("campaign prices sales")
      == CommandResult { exit_code: 1, stdout: example_report.utf8_lossy() }
  })
}

test "--csv gives a header and a row for each claim" with scenarios {
  with_example(() => {
    rows = run_command("--csv campaign prices sales").stdout
    expect rows.starts_with("\u{feff}offer,sku,") and rows.lines().size == 9
  })
}

test "the exit code is 0 only if every claim is supported" with scenarios {
  (text, exit_code) = each(("7折", 0), ("6折", 1), ("史低", 1))
  with_example(() => {
    (start, _) = example_campaign.cut_bytes(`"half price"`)
    write_file("campaign", concat([start, "\"{text}\"]}]}"]))
    expect run_command("campaign prices sales").exit_code == exit_code
  })
}

test "bad input names its file, and gives no verdicts" with scenarios {
  with_example(() => {
    expect run_command("campaign prices x")
      == CommandResult { exit_code: 2, stderr: "claims: x: no such file or folder\n" }

    write_file("sales", example_sales.replace("jd", "JD"))
    expect run_command("campaign prices sales") == CommandResult {
      exit_code: 2,
      stderr: "claims: sales: line 5: JD isn't one of the channels\n",
    }
  })
}

test "an export that failed isn't taken for a file with no rows" with scenarios {
  (file, contents) = (each("prices", "sales"), each("", "Session expired\n"))
  with_example(() => {
    write_file(file, contents)
    expect run_command("campaign prices sales")
      == CommandResult { exit_code: 2, stderr: "claims: {file}: there's no column named sku\n" }
  })
}

test "a price list that contradicts itself gives no report" with scenarios {
  with_example(() => {
    write_file("prices", example_prices.replace("2027-01-05", "2027-01-06"))
    reason = "cream-50 on jd is listed both with a price and without one on 2027-01-06"
    expect run_command("campaign prices sales")
      == CommandResult { exit_code: 2, stderr: "claims: prices: line 7: {reason}\n" }
  })
}

test "a line that's typed in two ways gives no report, and both are quoted as typed"
    with scenarios {
  line = each("serum ", "Serum", "\u{3000}serum")
  with_example(() => {
    write_file(
      "campaign",
      example_campaign.replace(`"serum", "size": "5ml"`, "\"{line}\", \"size\": \"5ml\""),
    )
    reason = "the lines \"serum\" and \"{line}\" differ only in spaces or case"
    expect run_command("campaign prices sales")
      == CommandResult { exit_code: 2, stderr: "claims: campaign: product serum-30: {reason}\n" }
  })
}

// One serum with three toner samples, whose lines are these JSON values.
fn run_with_lines(serum: Str, toner: Str) -> CommandResult {
  write_file(
    "campaign",
    """
      \{
        "channels": ["tmall", "jd"],
        "platforms": \{"tmall": \{"unsold_sample_percent": 100, "comparison": \{
          "lookback_days": 30, "minimum_days": 7, "minimum_sales": 20, "basis": "lowest"
        }}},
        "products": \{
          "serum-30": \{"line": {serum}, "size": "30ml"},
          "toner-10": \{"line": {toner}, "size": "10ml", "sample": true}
        },
        "offers": [\{
          "id": "serum", "sku": "serum-30", "platform": "tmall",
          "from": "2027-11-11", "to": "2027-11-12", "price": 300, "gifts": \{"toner-10": 3},
          "claims": ["free gifts worth ¥300", "buy 30ml get 30ml free"]
        }]
      }
      """,
  )
  write_file("prices", prices_header + "serum-30,tmall,2027-01-01,2027-11-10,300,,")
  write_file("sales", sales_header + "serum-30,tmall,2027-11-02,300,50,,,,everyone")
  run_command("campaign prices sales")
}

test "a blank line gives no report, and its product is named" with scenarios {
  (serum, toner, sku) = each(
    ("", "", "serum-30"),
    ("serum", "", "toner-10"),
    ("serum", " ", "toner-10"),
    ("serum", "\u{3000}", "toner-10"),
  )
  with_example(() => {
    expect run_with_lines("\"{serum}\"", "\"{toner}\"") == CommandResult {
      exit_code: 2,
      stderr: "claims: campaign: product {sku}: its line is blank, so name it or leave it out\n",
    }
  })
}

test "products with a null line aren't sizes of one thing" with scenarios {
  with_example(() => {
    result = run_with_lines("null", "null")
    expect result.exit_code == 1 and result.stdout.contains("UNPROVEN: free gifts worth ¥300")
    expect result.stdout.contains("OVERSTATED: buy 30ml get 30ml free")
  })
}

fn run_with_cream_offer(field: Str) -> CommandResult {
  write_file("campaign", example_campaign.replace(`"id": "cream"`, "{field}, \"id\": \"cream\""))
  run_command("campaign prices sales")
}

test "a count that isn't a positive whole number gives no report, and names its offer"
    with scenarios {
  count = each("0", "-1", "1.5", `"2"`, "null", "true", "99999999999999999999")
  field = each(`"units": #`, `"gifts": {"serum-5": #}`, `"gifts": {"小样 [5].a": #}`)
  with_example(() => {
    result = run_with_cream_offer(field.replace("#", count))
    expect result.exit_code == 2 and result.stdout == ""
    expect result.stderr.starts_with(`claims: campaign: offer cream: "offers[1].`)
  })
}

test "any other fault in an offer's JSON is given by its place alone" with scenarios {
  with_example(() => {
    result = run_with_cream_offer(`"coupons": 5`)
    expect result.exit_code == 2 and result.stdout == ""
    expect result.stderr.starts_with(`claims: campaign: "offers[1].coupons`)
  })
}

test "a gift that's unknown, a set or the offer's own product gives no report" with scenarios {
  (sku, reason) = each(
    ("serum-9", "isn't one of the products"),
    ("new-year-set", "is a set"),
    ("cream-50", "is its own product"),
  )
  with_example(() => {
    expect run_with_cream_offer(`"gifts": {"serum-5": 1, "#": 1}`.replace("#", sku))
      == CommandResult {
        exit_code: 2,
        stderr: "claims: campaign: offer cream: its gift {sku} {reason}\n",
      }
  })
}

fn run_with_round_figures(value: Str, options: Str = "") -> CommandResult {
  setting = "\"round_figures\": {value}, \"compares_sizes\""
  write_file("campaign", example_campaign.replace(`"compares_sizes"`, setting))
  run_command("campaign prices sales {options}")
}

test "round_figures changes just the strongest wordings, in both reports" with scenarios {
  options = each("", "--csv")
  with_example(() => {
    unset = run_command("campaign prices sales {options}")
    rounded =
      unset.stdout.replace("33.4%", "33%").replace("39.9%", "39%").replace("6.01折", "6.1折")
    expect rounded != unset.stdout
    expect run_with_round_figures("true", options) == CommandResult { ..unset, stdout: rounded }
    expect run_with_round_figures("false", options) == unset
  })
}

test "any other value of round_figures gives no report, and names the setting" with scenarios {
  value = each(`"yes"`, `"true"`, `""`, "1", "0", "null", "[]", `{}`)
  with_example(() => {
    place = `"platforms.*.round_figures, line 6"`
    reason = if value == "null" { "is null" } else { "must be true or false" }
    expect run_with_round_figures(value)
      == CommandResult { exit_code: 2, stderr: "claims: campaign: {place}: {reason}\n" }
  })
}

test "a reader that goes away ends the tool with 141" with scenarios {
  with_example(() => {
    process = start_command("campaign prices sales")
    process.close_output()
    expect process.wait_for_exit(1m) == 141
  })
}

fn report_or_refusal(files: [List<u8>]) -> Text {
  {
    var planned = Campaign.from_json(files[0].utf8_lossy())
    planned.history.read_prices(files[1].utf8_lossy())
    planned.history.read_sales(files[2].utf8_lossy())
    report.as_text(audit.review(planned))
  } catch e {
    e.message
  }
}

// Changes one byte of the example, or truncates a file there.
test "damaged input doesn't panic or hang" (file: u8, position: u16, new_byte: u8?) {
  var files: List<List<u8>> = [example_campaign, example_prices, example_sales]
  edit input = files[file % 3]
  index = Int(position) % input.size
  if new_byte is some(byte) { input[index] = byte } else { input.truncate(index) }
  _ = tasks.isolated(
    limits: tasks.Limits { cpu: :total(1s), memory: 1 << 28 },
    () => report_or_refusal(files).size,
  )
}
