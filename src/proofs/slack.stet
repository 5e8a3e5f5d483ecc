// Why a delay is free exactly when it doesn't push its event past its latest time.
part of slack

// Whether `latest` allows for all the links of the events from `from` on, and for nothing else.
spec fn is_settled(events: [Event], costs: Costs, latest: [Int], from: Int) -> Bool {
  latest.size == events.size
    and from >= 0
    and every at in 0..events.size {
      time_of(events, costs, at) <= latest[at] <= length_of(events, costs)
    }
    and every at in from..events.size {
      every link in events[at].links {
        if link.exists(at) {
          latest[at - link.distance()] + link.cost(costs) <= latest[at]
        }
      }
    }
    and every at in 0..events.size {
      latest[at] == length_of(events, costs)
        or any later in from..events.size { presses(events, costs, latest, later, at) }
    }
}

// Whether the event `later` would be late if the event `at` were.
spec fn presses(events: [Event], costs: Costs, latest: [Int], later: Int, at: Int) -> Bool {
  0 <= at < later < min(events.size, latest.size) and any link in events[later].links {
    later - link.distance() == at and latest[at] + link.cost(costs) == latest[later]
  }
}

proof fn free_until_latest(events: [Event], costs: Costs, latest: [Int], held: Int) {
  require is_settled(events, costs, latest, 0), 0 <= held < events.size
  claim every delay: Size {
    is_free(events, costs, held, delay) == (time_of(events, costs, held) + delay <= latest[held])
  } by {
    free_or_late(events, costs, latest, held, delay)
  }
}

proof fn free_or_late(events: [Event], costs: Costs, latest: [Int], held: Int, delay: Int) {
  require is_settled(events, costs, latest, 0), 0 <= held < events.size
  claim is_free(events, costs, held, delay)
    == (time_of(events, costs, held) + delay <= latest[held])

  unchanged_until_held(events, costs, held, delay, held)
  if time_of(events, costs, held) + delay <= latest[held] {
    prove every at in 0..events.size {
      delayed_time(events, costs, held, delay, at) <= latest[at]
    } by {
      nothing_is_late(events, costs, latest, held, delay, at)
    }
  } else {
    lateness_reaches_the_end(events, costs, latest, held, delay, held)
  }
}

proof fn unchanged_until_held(events: [Event], costs: Costs, held: Int, delay: Int, at: Int) {
  require 0 <= at <= held < events.size
  decreases at
  claim delayed_time(events, costs, held, delay, at)
    == time_of(events, costs, at) + if at == held { delay } else { 0 }

  prove every link in events[at].links {
    delayed_arrival(events, costs, held, delay, at, link) == graph.arrival(events, costs, at, link)
  } by {
    if link.exists(at) {
      unchanged_until_held(events, costs, held, delay, at - link.distance())
    }
  }
}

proof fn nothing_is_late(
  events: [Event],
  costs: Costs,
  latest: [Int],
  held: Int,
  delay: Int,
  at: Int,
) {
  require is_settled(events, costs, latest, 0), 0 <= held < events.size, 0 <= at < events.size
  require time_of(events, costs, held) + delay <= latest[held]
  decreases at
  claim delayed_time(events, costs, held, delay, at) <= latest[at]

  if at <= held {
    unchanged_until_held(events, costs, held, delay, at)
  } else {
    prove every link in events[at].links {
      delayed_arrival(events, costs, held, delay, at, link) <= latest[at]
    } by {
      if link.exists(at) {
        nothing_is_late(events, costs, latest, held, delay, at - link.distance())
      }
    }
  }
}

proof fn lateness_reaches_the_end(
  events: [Event],
  costs: Costs,
  latest: [Int],
  held: Int,
  delay: Int,
  at: Int,
) {
  require is_settled(events, costs, latest, 0), 0 <= held <= at < events.size
  require delayed_time(events, costs, held, delay, at) > latest[at]
  decreases events.size - at
  claim not is_free(events, costs, held, delay)

  prove every later in 0..events.size {
    if presses(events, costs, latest, later, at) { not is_free(events, costs, held, delay) }
  } by {
    lateness_reaches_the_end(events, costs, latest, held, delay, later)
  }
}
