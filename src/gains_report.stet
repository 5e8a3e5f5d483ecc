// Writes what improvements would save, for `run` and `survey`. It measures nothing itself.
import io
import ./forecast { Forecast, only_sizes_lose }
import ./gains { Gain }
import ./layout { percent, row, write_section }
import ./pipeline { Run }
import ./survey { Survey }
import ./verdicts { Pair }

pub fn write_forecast(run: Run, forecast: Forecast, write: fn([u8]) fails io.Error) {
  proved require forecast.is_measured(run) and only_sizes_lose(forecast.gains)

  // Each gain that's shown is measured on its machine's own graph, and each verdict is on those.
  claim before write_gains(_, found, _) {
    every gain in found { gain.is_measured(run) }
  }

  claim before write_pairs(_, pairs, _) {
    every pair in pairs { pair.is_measured(run) }
  }

  // Faster parts alone never lose.
  claim before write_gains(_, found, _) { only_sizes_lose(found) }

  write_gains(run, forecast.gains, write)
  if forecast.pairs.is_empty() { return }
  write("\n")
  write_pairs("How the pairs interact, in cycles saved.", forecast.pairs, write)
}

pub fn write_survey(run: Run, survey: Survey, write: fn([u8]) fails io.Error) {
  write_gains(run, survey.singles, write)
  write("\n")
  if survey.better_together.is_empty() {
    write("No pair does better together.\n")
  } else {
    write_pairs(
      "The pairs that do better together, in cycles saved.",
      survey.better_together,
      write,
    )
  }
}

fn write_gains(run: Run, found: [Gain], write: fn([u8]) fails io.Error) {
  has_sizes = found.any(gain => gain.improvements.any(one => one is :bigger(_, _)))
  (title, method) = if has_sizes {
    ("better", "that machine's own graph")
  } else {
    ("faster", "the graph, with those links shortened")
  }

  write_section(
    "What {title} parts would save. Each row is measured on {method}.",
    [(title, :left), ("cycles", :right), ("saved", :right), ("share", :right)],
    found,
    gain => gain_row(run, gain),
    write,
  )
}

fn gain_row(run: Run, gain: Gain) -> List<Text> {
  name = match gain.improvements[..] {
    [:faster(part, latency)] =>
      "{part.name}, from {part.latency(run.latencies)} to {latency} cycles"
    [:bigger(part, size)] => "{part.label}, from {part.size(run.shape)} to {size}"
    else => joined_names(gain)
  }

  row([
    name,
    (run.cycles - gain.saved).with_commas(),
    gain.saved.with_commas(),
    percent(gain.saved, run.cycles),
  ])
}

fn write_pairs(heading: Str, pairs: [Pair], write: fn([u8]) fails io.Error) {
  write_section(
    heading,
    [("pair", :left), ("first", :right), ("second", :right), ("both", :right), ("verdict", :left)],
    pairs,
    pair_row,
    write,
  )
}

fn pair_row(pair: Pair) -> List<Text> {
  (first, second) = (pair.first.part().label(), pair.second.part().label())
  verdict = match pair.verdict {
    :slower => "slower"
    :no_help => "no help"
    :too_little => "too little to matter"
    :first_is_enough => "{first} alone is enough"
    :second_is_enough => "{second} alone is enough"
    :only_together => "HELP ONLY TOGETHER"
    :first_uncovers_second => "{second} helps only after {first}"
    :second_uncovers_first => "{first} helps only after {second}"
    :better_together => "better together"
    :independent => "independent"
    :overlapping => "overlapping"
  }

  row([
    "{first} + {second}",
    pair.first_saves.with_commas(),
    pair.second_saves.with_commas(),
    pair.both_save.with_commas(),
    verdict,
  ])
}

fn joined_names(gain: Gain) -> Text { gain.improvements.map(one => one.part().label()).join(" + ") }
