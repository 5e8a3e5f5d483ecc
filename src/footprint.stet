// Finds the addresses that ran, and gives each a place. A table that has an item for each place
// stays small if little of a large program runs.
import ./pipeline { Run }

pub data Footprint {
  addresses: List<u32>,  // Each address that ran, once and in order.
  places: List<u32>,     // By address, where it is in `addresses`. Only those that ran have one.
}

pub fn Footprint.new(run: Run) -> Footprint {
  // Each address that ran has exactly one place.
  claim every address in run.addresses {
    address < result.places.size
      and result.places[address] < result.addresses.size
      and result.addresses[result.places[address]] == address
  }

  claim every place, address in result.addresses {
    address < result.places.size and result.places[address] == place
  }

  var has_run = List.filled(run.program.size, false)
  for number, address in run.addresses {
    invariant every ran in run.addresses[..number] { ran < has_run.size and has_run[ran] }

    has_run[address] = true
  }

  var addresses = List<u32>(), places = List.filled(run.program.size, u32(0))
  addresses.reserve_exact(has_run.count(ran => ran))
  for address in 0..run.program.size {
    invariant every done in 0..address {
      if has_run[done] {
        places[done] < addresses.size and addresses[places[done]] == done
      }
    }

    invariant every place, found in addresses { found < address and places[found] == place }

    if not has_run[address] { continue }
    places[address] = u32(addresses.size)
    addresses.push(u32(address))
  }

  Footprint { addresses, places }
}
