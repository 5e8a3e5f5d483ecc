// Reads from an emulated run's graph why each instruction had to wait.
import ./machine { Cause }
import ./pipeline { Stage, instruction_of }
import ./schedule { Schedule }

// `blocker` is the number of the instruction that was waited for.
pub data Wait { cause: Cause, cycles: Int, blocker: Size }

// How long fetching stood still before this instruction, and why.
pub fn before_fetch(schedule: Schedule, number: Size) -> Wait? {
  if number == 0 { return none }
  previous = schedule.times[Stage.fetch.event_of(number - 1)]
  wait_beyond(schedule, Stage.fetch.event_of(number), previous)
}

// How long this instruction stood still once it was decoded, and why.
pub fn before_execution(schedule: Schedule, number: Size) -> Wait? {
  decoded = schedule.times[Stage.fetch.event_of(number)] + schedule.costs[Cause.decode.kind()]
  wait_beyond(schedule, Stage.execution.event_of(number), decoded)
}

// The kind of work that this instruction did once it had started.
pub fn work(schedule: Schedule, number: Size) -> Cause {
  Cause.of(schedule.events[Stage.completion.event_of(number)].links[0])
}

// The whole wait is blamed on the link that ended it.
fn wait_beyond(schedule: Schedule, event: Size, ready: Int) -> Wait? {
  cycles = schedule.times[event] - ready
  if cycles == 0 { return none }
  link = schedule.deciding_link(event) else panic("only a link can make an event wait")
  Wait { cause: Cause.of(link), cycles, blocker: instruction_of(event - link.distance()) }
}
