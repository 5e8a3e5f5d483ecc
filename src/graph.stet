// A graph of events, each of which waits for up to four earlier ones.
//
// A graph is just an array of events, in an order where every link comes from an earlier event. A
// link holds how far back that event is, and a kind in place of a length. So an event takes eight
// bytes, and shortening every link of some kind only means passing other Costs.
pub const max_links = 4
pub const kind_count = 16

// A link comes from fewer than this many events back.
pub const reach = 4096

pub type Kind = Int where 0 <= it < kind_count
pub type Distance = Int where 0 <= it < reach

// How many cycles each kind of link takes.
pub type Costs = [u32; kind_count]

pub type Link { bits: u16 }
pub data Event { links: [Link; max_links] }

// This fills the places that an event doesn't need.
pub const no_link = Link { bits: 0 }

pub fn Link.new(distance: Distance, kind: Kind) -> Link {
  claim result.distance() == distance and result.kind() == kind

  Link { bits: u16(distance * kind_count + kind) }
}

pub fn Link.distance(self) -> Distance { Int(@bits) / kind_count }
pub fn Link.kind(self) -> Kind { Int(@bits) % kind_count }
pub fn Link.cost(self, costs: Costs) -> Int { costs[@kind()] }

// Whether this link of the event `at` comes from an earlier event.
pub fn Link.exists(self, at: Int) -> Bool { 0 < @distance() <= at }

// The cycle in which an event happens, which is as soon as all of its links allow.
pub spec fn time_of(graph: [Event], costs: Costs, at: Int) -> Int {
  decreases (at, 1)
  claim result >= 0

  if not 0 <= at < graph.size { return 0 }
  [a, b, c, d] = graph[at].links
  max(
    max(arrival(graph, costs, at, a), arrival(graph, costs, at, b)),
    max(arrival(graph, costs, at, c), arrival(graph, costs, at, d)),
  )
}

// The first cycle in which one link lets its event happen.
pub spec fn arrival(graph: [Event], costs: Costs, at: Int, link: Link) -> Int {
  decreases (at, 0)
  claim result >= 0

  if link.exists(at) {
    time_of(graph, costs, at - link.distance()) + link.cost(costs)
  } else {
    0
  }
}

// The cycle by which the first `count` events have all happened.
pub spec fn end_of(graph: [Event], costs: Costs, count: Int) -> Int {
  claim result >= 0
  claim every at in 0..count { time_of(graph, costs, at) <= result }

  if count <= 0 { return 0 }
  max(end_of(graph, costs, count - 1), time_of(graph, costs, count - 1))
}

// How many cycles the run takes.
pub spec fn length_of(graph: [Event], costs: Costs) -> Int { end_of(graph, costs, graph.size) }

pub proof fn later_events_change_nothing(graph: [Event], grown: [Event], costs: Costs, count: Int) {
  require graph.is_prefix_of(grown), count <= graph.size
  claim every at in 0..count { time_of(grown, costs, at) == time_of(graph, costs, at) }
  claim end_of(grown, costs, count) == end_of(graph, costs, count)

  if count > 0 { later_events_change_nothing(graph, grown, costs, count - 1) }
}

// Works out when the event `at` happens, from the times of earlier ones.
inline fn Event.time(self, at: Size, costs: Costs, earlier: fn(Size) -> Int) -> Int {
  [a, b, c, d] = @links
  max(
    max(a.allows(at, costs, earlier), b.allows(at, costs, earlier)),
    max(c.allows(at, costs, earlier), d.allows(at, costs, earlier)),
  )
}

inline fn Link.allows(self, at: Size, costs: Costs, earlier: fn(Size) -> Int) -> Int {
  if @exists(at) { earlier(at - @distance()) + @cost(costs) } else { 0 }
}

// Returns the cycle in which each event happens.
pub fn earliest_times(graph: [Event], costs: Costs) -> List<Int> {
  claim result.size == graph.size
  claim every at in 0..graph.size { result[at] == time_of(graph, costs, at) }

  var times = List.filled(graph.size, 0)
  for at, event in graph { times[at] = event.time(at, costs, source => times[source]) }

  times
}

// Returns how many cycles the run takes. It only keeps the times that a link can still reach, so it
// needs no memory to speak of, and many can run side by side.
pub fn run_length(graph: [Event], costs: Costs) -> Int {
  claim result == length_of(graph, costs)

  var recent = [0; reach], length = 0
  for at, event in graph {
    invariant every done in max(at - reach, 0)..at {
      recent[done % reach] == time_of(graph, costs, done)
    }

    time = event.time(at, costs, source => recent[source % reach])
    recent[at % reach] = time
    length = max(length, time)
  }

  length
}
