// Each event's slack: how many cycles it could be delayed without lengthening the run.
part proofs/slack

import ./graph { Costs, Event, Link, length_of, time_of }
import ./schedule { Schedule }

// The cycle in which the event `at` would happen, if the event `held` were delayed.
pub spec fn delayed_time(events: [Event], costs: Costs, held: Int, delay: Int, at: Int) -> Int {
  decreases (at, 1)

  if not 0 <= at < events.size { return 0 }
  [a, b, c, d] = events[at].links
  ready = max(
    max(
      delayed_arrival(events, costs, held, delay, at, a),
      delayed_arrival(events, costs, held, delay, at, b),
    ),
    max(
      delayed_arrival(events, costs, held, delay, at, c),
      delayed_arrival(events, costs, held, delay, at, d),
    ),
  )

  if at == held { ready + delay } else { ready }
}

pub spec fn delayed_arrival(
  events: [Event],
  costs: Costs,
  held: Int,
  delay: Int,
  at: Int,
  link: Link,
) -> Int {
  decreases (at, 0)

  if not link.exists(at) { return 0 }
  delayed_time(events, costs, held, delay, at - link.distance()) + link.cost(costs)
}

// Whether the run would still end on time, if the event `held` were delayed.
pub spec fn is_free(events: [Event], costs: Costs, held: Int, delay: Int) -> Bool {
  every at in 0..events.size {
    delayed_time(events, costs, held, delay, at) <= length_of(events, costs)
  }
}

// Returns the slack of each event.
pub fn slacks(schedule: Schedule) -> List<Int> {
  claim result.size == schedule.events.size
  claim every slack in result { slack >= 0 }

  // A delay is free if it's within the slack, and only then.
  claim every held in 0..result.size {
    every delay: Size {
      is_free(schedule.events, schedule.costs, held, delay) == (delay <= result[held])
    }
  }

  var cycles = latest_times(schedule)
  spec latest = cycles
  for at, time in schedule.times { cycles[at] -= time }

  prove every held in 0..cycles.size {
    every delay: Size {
      is_free(schedule.events, schedule.costs, held, delay) == (delay <= cycles[held])
    }
  } by {
    free_until_latest(schedule.events, schedule.costs, latest, held)
  }

  cycles
}

// Returns the last cycle in which each event could happen. It works back from the end, so all that
// waits for an event has had its say by the time that event is reached.
fn latest_times(schedule: Schedule) -> List<Int> {
  claim is_settled(schedule.events, schedule.costs, result, 0)

  events = schedule.events
  costs = schedule.costs
  var latest = List.filled(events.size, schedule.length())
  for at, event in reverse events {
    invariant is_settled(events, costs, latest, at)

    deadline = latest[at]
    for link in event.links {
      if link.exists(at) {
        source = at - link.distance()
        latest[source] = min(latest[source], deadline - link.cost(costs))
      }
    }
  }

  latest
}
