import ./clocked
import ./sample_runs { Sample, Word, steps_of }

const everything = Span { count: 1_000_000 }

// A row of a listing, read back from its text. An instruction's own text has no double space.
type Row { number: Int, address: Int, assembly: Text, cycles: List<Int> }

fn rows_of(listed: [u8]) -> List<Row> {
  listed.utf8_lossy().lines().filter_map(line => {
    cells = line.split_text("  ").map(cell => cell.trim()).filter(cell => not cell.is_empty())
    Row {
      number: try cells[0].to_int(),
      address: try cells[1].to_int(),
      assembly: cells[2],
      cycles: cells[3..].filter_map(cell => cell.to_int()),
    }
  })
}

fn traced(run: Run, span: Span) -> List<Row> {
  var listed = List<u8>()
  trace(run, span, bytes => listed.extend(bytes))
  rows_of(listed)
}

fn chained(run: Run, span: Span) -> List<Row> {
  var listed = List<u8>()
  chain(run, span, bytes => listed.extend(bytes))
  rows_of(listed)
}

test "a trace prints each instruction with a clocked machine's cycles" (sample: Sample) {
  steps = steps_of(sample.program())
  times = clocked.event_times(steps, sample.shape(), sample.latencies())
  rows = traced(sample.run(), everything)
  expect rows.size == steps.size
  for number, row in rows {
    expect row.number == number and row.address == steps[number].address
    expect row.assembly == steps[number].instruction.assembly()
    expect row.cycles[..3] == times[3 * number..3 * number + 3]
  }
}

test "the links that chain prints add up to a clocked machine's cycles" (sample: Sample) {
  times = clocked.event_times(steps_of(sample.program()), sample.shape(), sample.latencies())
  var cycle = 0
  for row in chained(sample.run(), everything) {
    cycle += row.cycles[0]
    expect row.cycles[1] == cycle and times[3 * row.number..3 * row.number + 3].has(cycle)
  }

  expect cycle == times.max()
}

test "a span lists its own instructions' rows, and no others" (
  sample: Sample,
  from: Word,
  count: Word,
) {
  run = sample.run()
  span = Span { from, count }
  expect traced(run, span)
    == traced(run, everything).filter(row => from <= row.number < from + count)
  expect chained(run, span)
    == chained(run, everything).filter(row => from <= row.number < from + count)
}
