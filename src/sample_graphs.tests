// Graphs for tests, and a plain way to time them.
import ./graph { Costs, Event, Kind, Link, max_links, no_link }

// A link of kind k takes k cycles.
pub const unit_costs: Costs = [0, 1, 2, 3, 4, 5, 6, 7, 8, 9, 10, 11, 12, 13, 14, 15]

// Makes an event from each link's distance and kind.
pub fn event(links: [(Int, Int)]) -> Event {
  var made = Event { links: [no_link; max_links] }
  for slot, (distance, kind) in links { made.links[slot] = Link(distance, kind) }
  made
}

// Event 3 waits for 1 and 2, which both wait for 0. The way through 1 takes 11 cycles, and the way
// through 2 takes 5. Nothing waits for event 4.
pub fn diamond() -> List<Event> {
  [event([]), event([(1, 10)]), event([(2, 3)]), event([(2, 1), (1, 2)]), event([(2, 1)])]
}

// Generated links are short, or else few would land inside a small graph.
pub type Near = Int where 0 <= it <= 5
pub type Sketch = List<[(Near, Kind); max_links]>

pub fn graph_of(sketch: Sketch) -> List<Event> {
  sketch.map(links => event(links.map(((distance, kind)) => (Int(distance), Int(kind)))))
}

// Returns the time of each event, if each is held back by its number of cycles in `delays`.
pub fn plain_times(events: [Event], costs: Costs, delays: Map<Int, Int>) -> List<Int> {
  var times = List<Int>()
  for at, waiting in events {
    arrivals = waiting.links.filter(link => link.distance() > 0).filter_map(link => {
      (try times.get(at - link.distance())) + Int(costs[link.kind()])
    })

    times.push((arrivals.max() else 0) + (delays.get(at) else 0))
  }

  times
}
