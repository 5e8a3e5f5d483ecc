// Writes the reports on a whole run.
import ./gains { Gain }
import ./layout { percent, row, section, write_section }
import ./machine { Cause }
import ./parts { Improvement, are_allowed }
import ./pipeline { Run }
import ./profile { Profile, Site, Tally }
import ./survey { Survey }
import ./verdicts { Pair }

// Each command's output begins with this, so that nobody takes the start of a run for all of it.
pub fn cut_off_line(run: Run) -> Text {
  if not run.extent.is_cut_off { return "" }
  "Cut off after {instruction_count(run)}.\n"
}

// Each number that the program printed has a line.
pub fn write_printed<E>(printed: [Int], write: fn([u8]) fails E) {
  // A write for each line would be slow, and one for them all would need too much memory.
  for batch in printed.chunks(1000) {
    var text = ""
    for number in batch { text.add("Printed {number}\n") }
    write(text)
  }
}

// Writes the run's length, and its totals by cause and by address.
pub fn write_profile<E>(run: Run, write: fn([u8]) fails E) {
  profile = Profile(run)
  write("{length_line(run)}\n{chain_section(run, profile)}\n{waits_section(profile)}\n")
  write_sites(run, profile, write)
}

fn length_line(run: Run) -> Text {
  "{instruction_count(run)} took {run.cycles.with_noun("cycle", "cycles")}, "
    + "in a graph of {run.graph.size.with_commas()} events.\n"
}

fn instruction_count(run: Run) -> Text {
  run.addresses.size.with_noun("instruction", "instructions")
}

fn chain_section(run: Run, profile: Profile) -> Text {
  cycles = profile.chain.sum(tally => tally.cycles)
  links = profile.chain.sum(tally => tally.count)
  section(
    "The critical chain has {cycles.with_noun("cycle", "cycles")}, in {links.with_commas()} links.",
    [("link", :left), ("count", :right), ("cycles", :right), ("share", :right)],
    largest_first(profile.chain),
    ((cause, tally)) => row([
      cause.label,
      tally.count.with_commas(),
      tally.cycles.with_commas(),
      percent(tally.cycles, run.cycles),
    ]),
  )
}

fn waits_section(profile: Profile) -> Text {
  causes = largest_first(profile.waits)
  if causes.is_empty() { return "No instruction had to wait.\n" }
  section(
    "Why instructions waited. Waits overlap, so they can add up to more than the run.",
    [("cause", :left), ("waits", :right), ("cycles", :right)],
    causes,
    ((cause, tally)) => row([cause.label, tally.count.with_commas(), tally.cycles.with_commas()]),
  )
}

fn write_sites<E>(run: Run, profile: Profile, write: fn([u8]) fails E) {
  write_section(
    "Each instruction's share of the chain, and its slack and waits in cycles.",
    [
      ("address", :right),
      ("instruction", :left),
      ("runs", :right),
      ("chain", :right),
      ("least slack", :right),
      ("mean slack", :right),
      ("mean wait", :right),
      ("mostly for", :left),
    ],
    profile.sites,
    site => site_row(run, site),
    line => write(line),
  )
}

fn site_row(run: Run, site: Site) -> List<Text> {
  row([
    "{site.address}",
    run.program[site.address].assembly(),
    site.runs.with_commas(),
    percent(site.chain_cycles, run.cycles),
    site.least_slack.with_commas(),
    mean(site.total_slack, site.runs),
    mean(site.waited.sum(), site.runs),
    site.main_cause()?.label else "",
  ])
}

fn mean(total: Int, count: Int) -> Text { (F64(total) / F64(count)).to_fixed(1) }

pub fn describe_gains(run: Run, improvements: [Improvement]) -> Text {
  proved require are_allowed(run.latencies, run.shape, improvements)

  // Each gain that's shown is measured on its machine's own graph, and each verdict is on those.
  claim before gains_section(_, found) {
    every gain in found { gain.is_measured(run) }
  }

  claim before pairs_section(_, pairs) {
    every pair in pairs { pair.is_measured(run) }
  }

  // Faster parts alone never lose.
  claim before gains_section(_, found) { only_sizes_lose(found) }

  found = gains.predict(run, parts.combinations(improvements))
  if improvements.size < 2 { return gains_section(run, found) }
  gains_section(run, found)
    + "\n"
    + pairs_section("How the pairs interact, in cycles saved.", verdicts.pairs(found, run.cycles))
}

pub fn describe_survey(run: Run) -> Text {
  found = Survey(run)
  pairs = if found.better_together.is_empty() {
    "No pair does better together.\n"
  } else {
    pairs_section("The pairs that do better together, in cycles saved.", found.better_together)
  }

  [length_line(run), gains_section(run, found.singles), pairs].join("\n")
}

pub spec fn only_sizes_lose(found: [Gain]) -> Bool {
  every gain in found {
    gain.saved >= 0 or gain.improvements.any(one => one is :bigger(_, _))
  }
}

fn gains_section(run: Run, found: [Gain]) -> Text {
  has_sizes = found.any(gain => gain.improvements.any(one => one is :bigger(_, _)))
  (title, method) = if has_sizes {
    ("better", "that machine's own graph")
  } else {
    ("faster", "the graph, with those links shortened")
  }

  section(
    "What {title} parts would save. Each row is measured on {method}.",
    [(title, :left), ("cycles", :right), ("saved", :right), ("share", :right)],
    found,
    gain => gain_row(run, gain),
  )
}

fn gain_row(run: Run, gain: Gain) -> List<Text> {
  name = match gain.improvements[..] {
    [:faster(part, latency)] =>
      "{part.name}, from {part.latency(run.latencies)} to {latency} cycles"
    [:bigger(part, size)] => "{part.label}, from {part.size(run.shape)} to {size}"
    else => joined_names(gain)
  }

  row([
    name,
    (run.cycles - gain.saved).with_commas(),
    gain.saved.with_commas(),
    percent(gain.saved, run.cycles),
  ])
}

fn pairs_section(heading: Str, pairs: [Pair]) -> Text {
  section(
    heading,
    [("pair", :left), ("first", :right), ("second", :right), ("both", :right), ("verdict", :left)],
    pairs,
    pair_row,
  )
}

fn pair_row(pair: Pair) -> List<Text> {
  (first, second) = (pair.first.part().label(), pair.second.part().label())
  verdict = match pair.verdict {
    :slower => "slower"
    :no_help => "no help"
    :too_little => "too little to matter"
    :first_is_enough => "{first} alone is enough"
    :second_is_enough => "{second} alone is enough"
    :only_together => "HELP ONLY TOGETHER"
    :first_uncovers_second => "{second} helps only after {first}"
    :second_uncovers_first => "{first} helps only after {second}"
    :better_together => "better together"
    :independent => "independent"
    :overlapping => "overlapping"
  }

  row([
    "{first} + {second}",
    pair.first_saves.with_commas(),
    pair.second_saves.with_commas(),
    pair.both_save.with_commas(),
    verdict,
  ])
}

fn joined_names(gain: Gain) -> Text { gain.improvements.map(one => one.part().label()).join(" + ") }

// Leaves out the causes that never came up.
fn largest_first(tallies: [Tally]) -> List<(Cause, Tally)> {
  Cause.all
    .map(cause => (cause, tallies[cause.kind()]))
    .filter(((_, tally)) => tally.count > 0)
    .sorted_by(((_, tally)) => (-tally.cycles, -tally.count))
}
