// When each event of a graph happens, and the critical chain that sets the run's length.
import ./graph { Costs, Event, Link, arrival, end_of, length_of, time_of }

pub type Schedule {
  pub readonly events: [Event],
  pub readonly costs: Costs,
  pub readonly times: List<Int>,
}
  claim @times.size == @events.size
  claim every at in 0..@events.size { @times[at] == time_of(@events, @costs, at) }

pub fn Schedule.new(events: [Event], costs: Costs) -> Schedule {
  claim result.events == events and result.costs == costs

  Schedule { events, costs, times: graph.earliest_times(events, costs) }
}

// The first of an event's links that lets it happen no sooner than it does.
pub spec fn blamed_link(events: [Event], costs: Costs, at: Int) -> Link? {
  if not 0 <= at < events.size { return none }
  events[at].links.first_where(link => {
    link.exists(at) and arrival(events, costs, at, link) == time_of(events, costs, at)
  })
}

// Returns the last link that the event was waiting for, or the first of those that tie. There's
// none if the event has no links.
pub fn Schedule.deciding_link(self, at: Size) -> Link? {
  require at < @events.size
  claim result == blamed_link(@events, @costs, at)
  claim (result is none) == @events[at].links.all(link => not link.exists(at))

  for link in @events[at].links {
    if link.exists(at) and @times[at - link.distance()] + link.cost(@costs) == @times[at] {
      return link
    }
  }

  none
}

// The links that lead to the event `last`, starting with its own and going back in time.
pub data Chain { last: Size, links: List<Link> }

// Whether each link belongs to the event that the one before it came from.
pub spec fn is_chain(events: [Event], last: Int, links: [Link]) -> Bool {
  earliest = links.last() else return 0 <= last < events.size
  later = links[..links.size - 1]
  at = last - later.sum(link => link.distance())
  is_chain(events, last, later) and earliest.exists(at) and events[at].links.has(earliest)
}

// Whether each link is the one that's blamed for its event.
pub spec fn follows_blame(events: [Event], costs: Costs, last: Int, links: [Link]) -> Bool {
  earliest = links.last() else return true
  later = links[..links.size - 1]
  at = last - later.sum(link => link.distance())
  follows_blame(events, costs, last, later) and blamed_link(events, costs, at) == earliest
}

// Whether `last` is the last of the events that end the run.
pub spec fn ends_run(events: [Event], costs: Costs, last: Int) -> Bool {
  0 <= last < events.size
    and time_of(events, costs, last) == length_of(events, costs)
    and every at in last + 1..events.size { time_of(events, costs, at) < length_of(events, costs) }
}

pub fn Schedule.critical_chain(self) -> Chain {
  require not @events.is_empty()

  // It's a real chain, and it's exactly as long as the run.
  claim is_chain(@events, result.last, result.links)
  claim result.links.sum(link => link.cost(@costs)) == length_of(@events, @costs)

  // Of the longest chains, it's the one that follows the blame all the way back from the run's end.
  claim ends_run(@events, @costs, result.last)
  claim follows_blame(@events, @costs, result.last, result.links)
  claim blamed_link(@events, @costs, result.last - result.links.sum(link => link.distance()))
    is none

  last = @last_event()
  var links = List<Link>(), at = last
  loop {
    invariant 0 <= at <= last and at == last - links.sum(link => link.distance())
    invariant @times[at] + links.sum(link => link.cost(@costs)) == @times[last]

    link = @deciding_link(at) else break
    links.push(link)
    at -= link.distance()
  }

  Chain { last, links }
}

// Returns how many cycles the run takes.
pub fn Schedule.length(self) -> Int {
  claim result == length_of(@events, @costs)

  if @events.is_empty() { 0 } else { @times[@last_event()] }
}

// Returns the event that ends the run, or the last of those that tie.
fn Schedule.last_event(self) -> Size {
  require not @events.is_empty()
  claim result < @events.size and @times[result] == length_of(@events, @costs)
  claim ends_run(@events, @costs, result)

  var last: Size = 0
  for at in 1..@times.size {
    if @times[at] >= @times[last] { last = at }
  }

  last
}

// Calls `visit` with each link and the event that it leads to, from the start of the run.
pub fn Chain.each_link<E>(self, visit: fn(Link, Size) fails E) {
  claim if succeeds { call_visit.calls.size == @links.size }
  claim before call_visit(link, event, _) {
    position = @links.size - 1 - call_visit.calls.size
    position >= 0
      and link == @links[position]
      and event == @last - @links[..position].sum(later => later.distance())
  }

  var at = @last - @links.sum(link => link.distance())
  for position, link in reverse @links {
    invariant call_visit.calls.size == @links.size - position

    at += link.distance()
    call_visit(link, at, visit)
  }
}

// A claim can't name a callback's calls, so they all go through here.
inline fn call_visit<E>(link: Link, event: Size, visit: fn(Link, Size) fails E) {
  visit(link, event)
}

pub proof fn no_chain_is_longer(events: [Event], costs: Costs, last: Int, links: [Link]) {
  require is_chain(events, last, links)
  claim links.sum(link => link.cost(costs)) <= length_of(events, costs)

  chain_fits(events, costs, last, links)
}

proof fn chain_fits(events: [Event], costs: Costs, last: Int, links: [Link]) {
  require is_chain(events, last, links)

  spec first = last - links.sum(link => link.distance())
  claim 0 <= first <= last < events.size
  claim time_of(events, costs, first) + links.sum(link => link.cost(costs))
    <= time_of(events, costs, last)

  if links.size > 0 { chain_fits(events, costs, last, links[..links.size - 1]) }
}
