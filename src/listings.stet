// Lists a run one instruction or one link at a time. A listing can have millions of rows, so its
// columns get their widths in advance, and each row is written as soon as it's made.
import cli
import io
import ./footprint { Footprint }
import ./graph { time_of }
import ./machine { Cause }
import ./pipeline { Run, Stage, instruction_of }
import ./schedule { Schedule }
import ./slack { is_free }
import ./waits { Wait }

// Some instructions of a run, by their numbers.
pub data Span {
  from: Size = 0,    // the number of the first instruction to list, counting from 0
  count: Size = 40,  // how many instructions to list
}

pub Span is cli.Cli

// Lists when each instruction ran, its slack, and why it waited.
pub fn trace(run: Run, span: Span, write: fn([u8]) fails io.Error) {
  // A row has the cycles of its instruction's events, and all the delay that its execution has
  // free.
  spec costs = run.latencies.costs()
  claim before Listing.row(_, number, cycles, _) {
    cycles.size == 4
      and every stage: Stage {
        cycles[Int(stage)] == time_of(run.graph, costs, stage.event_of(number))
      }
      and every delay: Size {
        is_free(run.graph, costs, Stage.execution.event_of(number), delay) == (delay <= cycles[3])
      }
  }

  schedule = run.schedule()
  slacks = slack.slacks(schedule)
  listing = Listing(run)
  write(listing.header(["fetch", "start", "done", "slack"], "held up by"))
  for number in span.from..min(span.from + span.count, run.addresses.size) {
    (fetch, execution) = (Stage.fetch.event_of(number), Stage.execution.event_of(number))
    done = schedule.times[Stage.completion.event_of(number)]
    cycles = [schedule.times[fetch], schedule.times[execution], done, slacks[execution]]
    write(listing.row(number, cycles, reasons(schedule, number)))
  }

  write(span.footer(run))
}

fn reasons(schedule: Schedule, number: Size) -> Text {
  found = [waits.before_fetch(schedule, number), waits.before_execution(schedule, number)]
  var parts = found.filter_map(wait => wait.map(one => describe(one)))
  if waits.work(schedule, number) is :cache_miss { parts.push("its own cache miss") }
  parts.join(", ")
}

fn describe(wait: Wait) -> Text { "{wait.cause.label} (#{wait.blocker}) for {wait.cycles}" }

// Lists the links of the critical chain that lead to the span's instructions.
pub fn chain(run: Run, span: Span, write: fn([u8]) fails io.Error) {
  // A row has what one of the chain's links adds, and the cycle of the event that it leads to.
  spec costs = run.latencies.costs()
  spec critical = run.schedule().critical_chain()
  claim before Listing.row(_, number, cycles, _) {
    any position, link in critical.links {
      event = critical.last - critical.links[..position].sum(later => later.distance())
      number == event / 3 and cycles == [link.cost(costs), time_of(run.graph, costs, event)]
    }
  }

  schedule = run.schedule()
  listing = Listing(run)
  write(listing.header(["adds", "cycle"], "event       after"))
  schedule.critical_chain().each_link((link, event) => {
    number = instruction_of(event)
    if span.from <= number < span.from + span.count {
      blocker = instruction_of(event - link.distance())
      var remark = "{Stage.of(event).name.pad_end(10)}  {Cause.of(link).label}"
      if blocker != number { remark.add(" (#{blocker})") }
      write(listing.row(number, [link.cost(schedule.costs), schedule.times[event]], remark))
    }
  })

  write(span.footer(run))
}

// Says where the run goes on, if it does.
fn Span.footer(self, run: Run) -> Text {
  size = run.addresses.size
  if @from >= size { return "The run's last instruction is #{size - 1}.\n" }
  if @from + @count >= size { return "" }
  "The run goes on to #{size - 1}. For more, use --from {@from + @count}.\n"
}

// Each row has an instruction, some numbers of cycles, and a remark.
type Listing {
  addresses: [u32],
  assembly: List<Text>,  // The text of each instruction that ran, in the program's order.
  places: List<u32>,     // Where each address that ran is in `assembly`.
  number_width: Size,
  address_width: Size,
  assembly_width: Size,
  cycle_width: Size,
}

fn Listing.new(run: Run) -> Listing {
  footprint = Footprint(run)
  widest = run.program.map(instruction => instruction.assembly().size).max() else 0
  Listing {
    addresses: run.addresses,
    assembly: footprint.addresses.map(address => run.program[address].assembly()),
    places: take footprint.places,
    number_width: "{run.addresses.size - 1}".size,
    address_width: max("{run.program.size - 1}".size, "address".size),
    assembly_width: max(widest, "instruction".size),
    cycle_width: max("{run.cycles}".size, "slack".size),
  }
}

fn Listing.header(self, titles: [Str], remark: Str) -> Text {
  @line("#", "address", "instruction", titles.map(title => "{title}"), remark)
}

fn Listing.row(self, number: Size, cycles: [Int], remark: Str) -> Text {
  address = @addresses[number]
  assembly = @assembly[@places[address]]
  @line("{number}", "{address}", assembly, cycles.map(cycle => "{cycle}"), remark)
}

fn Listing.line(
  self,
  number: Str,
  address: Str,
  assembly: Str,
  cycles: [Text],
  remark: Str,
) -> Text {
  var line = "{number.pad_start(@number_width)}  {address.pad_start(@address_width)}"
  line.add("  {assembly.pad_end(@assembly_width)}")
  for cell in cycles { line.add("  {cell.pad_start(@cycle_width)}") }
  if not remark.is_empty() { line.add("  {remark}") }
  line + "\n"
}
