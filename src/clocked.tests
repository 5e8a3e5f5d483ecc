// A plain version of the machine in README.md, for tests. It has no graph. Its clock ticks through
// every cycle, and in each one it looks at every unfinished instruction to see what can happen.
import ./machine { Latencies, Shape }
import ./processor { Step }

// Returns the cycles in which each instruction is fetched, starts and completes, in one list.
// `delays` holds events back once they're ready, by their positions in that list.
pub fn event_times(
  steps: [Step],
  shape: Shape,
  latencies: Latencies,
  delays: Map<Int, Int> = Map(),
) -> List<Int> {
  jobs = jobs_for(steps, shape, latencies)
  var times = List.filled_by(steps.size, _ => List<Int>()), held = copy delays
  var cycle = 0, oldest_unfinished = 0

  while oldest_unfinished < steps.size {
    var fetches = 0
    for number in oldest_unfinished..steps.size {
      while times[number].size < 3 {
        is_ready = match times[number][..] {
          [] => fetches < shape.width
            and number < oldest_unfinished + shape.window
            and (number == 0
              or not jobs[number - 1].is_mispredicted
              or times[number - 1].get(2) is some(end) and cycle >= end + latencies.branch)
          [fetch] => cycle > fetch and jobs[number].after.all(other => times[other].size == 3)
          else => cycle >= times[number][1] + jobs[number].latency
        }

        if not is_ready { break }
        if edit held.get(3 * number + times[number].size) is some(left) and left > 0 {
          left -= 1
          break
        }

        if times[number].is_empty() { fetches += 1 }
        times[number].push(cycle)
      }

      if times[number].is_empty() { break }
      if number == oldest_unfinished and times[number].size == 3 { oldest_unfinished += 1 }
    }

    cycle += 1
  }

  times.flat_map(three => copy three)
}

pub fn cycle_count(
  steps: [Step],
  shape: Shape,
  latencies: Latencies,
  delays: Map<Int, Int> = Map(),
) -> Int {
  event_times(steps, shape, latencies, delays).max() else 0
}

type Job { after: List<Int> = [], latency: Int = 1, is_mispredicted: Bool = false }

fn jobs_for(steps: [Step], shape: Shape, latencies: Latencies) -> List<Job> {
  var jobs = List<Job>(), multiplies = List<Int>(), misses = List<Int>()
  for number, step in steps {
    before = steps[..number]
    op = step.instruction.op
    var job = Job {}
    for register in [step.instruction.a, step.instruction.b] {
      if register != 0 {
        job.wait(before.find_last_where(other => other.instruction.d == register))
      }
    }

    if op is :multiply {
      job.latency = latencies.multiply
      job.wait(multiplies.get(multiplies.size - shape.multipliers))
      multiplies.push(number)
    }

    if op is :load {
      job.wait(before.find_last_where(other => {
        other.instruction.op is :store and other.word == step.word
      }))
    }

    if op is :load | :store {
      line = step.word / 8
      filler = misses.last_where(miss => (steps[miss].word / 8 - line) % shape.cache_lines == 0)
      if filler is some(miss) and steps[miss].word / 8 == line {
        job.latency = latencies.cache
        job.after.push(miss)
      } else {
        job.latency = Int(latencies.cache) + latencies.memory
        job.wait(misses.get(misses.size - shape.memory_slots))
        misses.push(number)
      }
    }

    if op.mnemonic.starts_with("b") {
      var counter = 1
      for other in before.filter(other => other.address == step.address) {
        counter = (counter + if other.is_taken { 1 } else { -1 }).clamp(0, 3)
      }

      job.is_mispredicted = step.is_taken == (counter < 2)
    }

    jobs.push(job)
  }

  jobs
}

fn Job.wait(edit self, other: Int?) {
  if other is some(number) { @after.push(number) }
}
