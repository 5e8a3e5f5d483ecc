// Writes the report on a whole run.
import unicode { Align, format_table }
import ./machine { Cause }
import ./pipeline { Run }
import ./profile { Profile, Tally }

pub fn describe_run(run: Run) -> Text {
  profile = Profile(run)
  [
    summary(run),
    chain_section(run, profile),
    waits_section(profile),
    sites_section(run, profile),
  ].join("\n")
}

fn summary(run: Run) -> Text {
  var text = ""
  for number in run.printed { text.add("Printed {number}\n") }
  instructions = run.addresses.size.with_noun("instruction", "instructions")
  text
    + "{instructions} took {run.cycles.with_noun("cycle", "cycles")}, "
    + "in a graph of {run.graph.size.with_commas()} events.\n"
}

fn chain_section(run: Run, profile: Profile) -> Text {
  cycles = profile.chain.sum(tally => tally.cycles)
  links = profile.chain.sum(tally => tally.count)
  rows = largest_first(profile.chain).map(((cause, tally)) => {
    row([
      cause.label,
      tally.count.with_commas(),
      tally.cycles.with_commas(),
      percent(tally.cycles, run.cycles),
    ])
  })

  section(
    "The critical chain has {cycles.with_noun("cycle", "cycles")}, in {links.with_commas()} links.",
    [("link", :left), ("count", :right), ("cycles", :right), ("share", :right)],
    rows,
  )
}

fn waits_section(profile: Profile) -> Text {
  rows = largest_first(profile.waits).map(((cause, tally)) => {
    row([cause.label, tally.count.with_commas(), tally.cycles.with_commas()])
  })

  if rows.is_empty() { return "No instruction had to wait.\n" }
  section(
    "Why instructions waited. Waits overlap, so they can add up to more than the run.",
    [("cause", :left), ("waits", :right), ("cycles", :right)],
    rows,
  )
}

fn sites_section(run: Run, profile: Profile) -> Text {
  var rows = List<List<Text>>()
  for address, site in profile.sites {
    if site.runs == 0 { continue }
    rows.push(row([
      "{address}",
      run.program[address].assembly(),
      site.runs.with_commas(),
      percent(site.chain_cycles, run.cycles),
      site.least_slack.with_commas(),
      mean(site.total_slack, site.runs),
      mean(site.waited.sum(), site.runs),
      site.main_cause()?.label else "",
    ]))
  }

  section(
    "Each instruction's share of the chain, and its slack and waits in cycles.",
    [
      ("address", :right),
      ("instruction", :left),
      ("runs", :right),
      ("chain", :right),
      ("least slack", :right),
      ("mean slack", :right),
      ("mean wait", :right),
      ("mostly for", :left),
    ],
    rows,
  )
}

fn mean(total: Int, count: Int) -> Text { (F64(total) / F64(count)).to_fixed(1) }

// Leaves out the causes that never came up.
fn largest_first(tallies: [Tally]) -> List<(Cause, Tally)> {
  Cause.all
    .map(cause => (cause, tallies[cause.kind()]))
    .filter(((_, tally)) => tally.count > 0)
    .sorted_by(((_, tally)) => (-tally.cycles, -tally.count))
}

fn percent(part: Int, whole: Int) -> Text { "{(100.0 * F64(part) / F64(whole)).to_fixed(1)}%" }

fn row(cells: [Str]) -> List<Text> { cells.map(cell => "{cell}") }

// A heading, and an indented table.
fn section(heading: Str, columns: [(Str, Align)], rows: [List<Text>]) -> Text {
  titles = columns.map(((title, _)) => "{title}")
  var text = "{heading}\n"
  for line in format_table([titles] + rows, columns.map(((_, align)) => align)).lines() {
    text.add("  {line}\n")
  }

  text
}
