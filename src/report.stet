// Writes what held up the instructions that were timed.
import io
import ./layout { percent, row, write_section }
import ./machine { Cause }
import ./pipeline { Run }
import ./profile { Profile, Site, Tally }

// Each command's output begins with this, so that nobody takes the start of a run for all of it.
pub fn write_cut_off(run: Run, write: fn([u8]) fails io.Error) {
  if run.extent.is_cut_off { write("Cut off after {instruction_count(run)}.\n") }
}

// Each number that the program printed has a line.
pub fn write_printed(printed: [Int], write: fn([u8]) fails io.Error) {
  // A write for each line would be slow, and one for them all would need too much memory.
  for batch in printed.chunks(1000) {
    var text = ""
    for number in batch { text.add("Printed {number}\n") }
    write(text)
  }
}

// Writes the run's totals by cause and by address.
pub fn write_profile(run: Run, write: fn([u8]) fails io.Error) {
  profile = Profile(run)
  write_chain(run, profile, write)
  write("\n")
  write_waits(profile, write)
  write("\n")
  write_sites(run, profile, write)
}

pub fn write_length(run: Run, write: fn([u8]) fails io.Error) {
  write("{instruction_count(run)} took {run.cycles.with_noun("cycle", "cycles")}, ")
  write("in a graph of {run.graph.size.with_commas()} events.\n\n")
}

fn instruction_count(run: Run) -> Text {
  run.addresses.size.with_noun("instruction", "instructions")
}

fn write_chain(run: Run, profile: Profile, write: fn([u8]) fails io.Error) {
  cycles = profile.chain.sum(tally => tally.cycles)
  links = profile.chain.sum(tally => tally.count)
  write_section(
    "The critical chain has {cycles.with_noun("cycle", "cycles")}, in {links.with_commas()} links.",
    [("link", :left), ("count", :right), ("cycles", :right), ("share", :right)],
    largest_first(profile.chain),
    ((cause, tally)) => row([
      cause.label,
      tally.count.with_commas(),
      tally.cycles.with_commas(),
      percent(tally.cycles, run.cycles),
    ]),
    write,
  )
}

fn write_waits(profile: Profile, write: fn([u8]) fails io.Error) {
  causes = largest_first(profile.waits)
  if causes.is_empty() { return write("No instruction had to wait.\n") }
  write_section(
    "Why instructions waited. Waits overlap, so they can add up to more than the run.",
    [("cause", :left), ("waits", :right), ("cycles", :right)],
    causes,
    ((cause, tally)) => row([cause.label, tally.count.with_commas(), tally.cycles.with_commas()]),
    write,
  )
}

fn write_sites(run: Run, profile: Profile, write: fn([u8]) fails io.Error) {
  write_section(
    "Each instruction's share of the chain, and its slack and waits in cycles.",
    [
      ("address", :right),
      ("instruction", :left),
      ("runs", :right),
      ("chain", :right),
      ("least slack", :right),
      ("mean slack", :right),
      ("mean wait", :right),
      ("mostly for", :left),
    ],
    profile.sites,
    site => site_row(run, site),
    write,
  )
}

fn site_row(run: Run, site: Site) -> List<Text> {
  row([
    "{site.address}",
    run.program[site.address].assembly(),
    site.runs.with_commas(),
    percent(site.chain_cycles, run.cycles),
    site.least_slack.with_commas(),
    mean(site.total_slack, site.runs),
    mean(site.waited.sum(), site.runs),
    site.main_cause()?.label else "",
  ])
}

fn mean(total: Int, count: Int) -> Text { (F64(total) / F64(count)).to_fixed(1) }

// Leaves out the causes that never came up.
fn largest_first(tallies: [Tally]) -> List<(Cause, Tally)> {
  Cause.all
    .map(cause => (cause, tallies[cause.kind()]))
    .filter(((_, tally)) => tally.count > 0)
    .sorted_by(((_, tally)) => (-tally.cycles, -tally.count))
}
