// The machine's sizes and speeds, and the ways in which it can make an instruction wait.
import cli
import ./graph { Costs, Kind, Link }

// The limit of the width, the window, the multipliers and the memory slots.
pub const max_count = 1024

// An instruction has three events, so a link across the whole window is within the graph's reach.
pub const max_window = max_count
pub const max_cache_lines = 1 << 24
pub const words_per_line = 8

pub type Count = Int where 1 <= it <= max_count
pub type CacheLines = Int where 1 <= it <= max_cache_lines
pub type Latency = u16

pub data Shape {
  width: Count = 4,               // how many instructions are fetched in a cycle
  window: Count = 64,             // how far fetching can get ahead of an unfinished instruction
  multipliers: Count = 1,         // how many multiplications can run at once
  memory_slots: Count = 4,        // how many cache misses can be served at once
  cache_lines: CacheLines = 512,  // how many lines of 8 words the cache holds
}

pub data Latencies {
  memory: Latency = 100,   // the cycles that a cache miss adds to a load or a store
  cache: Latency = 4,      // the cycles that a load or a store takes in the cache
  multiply: Latency = 10,  // the cycles that a multiplication takes
  branch: Latency = 12,    // the cycles that fetching takes to restart after a mispredicted branch
}

pub Shape is cli.Cli
pub Latencies is cli.Cli

// Why one event has to wait for another. These are the graph's kinds of link.
pub table Cause | label: Str {
  // A fetch waits for these,
  fetch_order   | "fetch order"
  fetch_width   | "fetch width"
  window        | "full window"
  mispredict    | "mispredicted branch"
  // an execution for these,
  decode        | "decoding"
  operand       | "operand"
  stored_value  | "stored value"
  line_fill     | "line being filled"
  memory_slot   | "busy memory"
  multiplier    | "busy multiplier"
  // and a completion for one of these.
  simple        | "simple operation"
  multiply      | "multiplication"
  cache_hit     | "cache hit"
  cache_miss    | "cache miss"
}

pub fn Cause.kind(self) -> Kind { Int(self) }
pub fn Cause.of(link: Link) -> Cause { Cause.all[link.kind()] }

// How many cycles a link with this cause takes. Waiting for another instruction's result, or for
// the unit that it's using, adds nothing to that instruction's own time.
pub fn Latencies.cycles(self, cause: Cause) -> u32 {
  match cause {
    :fetch_order | :window => 0
    :operand | :stored_value | :line_fill | :memory_slot | :multiplier => 0
    :fetch_width | :decode | :simple => 1
    :mispredict => @branch
    :multiply => @multiply
    :cache_hit => @cache
    :cache_miss => u32(@cache) + u32(@memory)
  }
}

pub fn Latencies.costs(self) -> Costs {
  claim every cause: Cause { result[cause.kind()] == @cycles(cause) }
  claim every unused in Cause.all.size..graph.kind_count { result[unused] == 0 }

  var costs: Costs = [0; graph.kind_count]
  for cause in Cause.all { costs[cause.kind()] = @cycles(cause) }
  costs
}
