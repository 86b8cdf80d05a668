// All that was read during one visit.
import ./mac { Mac }
import ./trails { Sighting, Socket, Trail, record }

// One that's nameless has its id for a name.
pub data Switch { id: Text, name: Text, macs: List<Mac>, is_nameless: Bool = false }

// No address is given twice, so hearing one shows where just one switch is.
pub spec fn have_own_macs(switches: [Switch]) -> Bool {
  every a, first in switches {
    every b, second in switches {
      every i, mac in first.macs {
        every j, other in second.macs { mac != other or (a == b and i == j) }
      }
    }
  }
}

// What the router knows of a device.
pub data Label { name: Text?, ip: Text? }

pub data Survey {
  switches: List<Switch>,
  // The controller has lost touch with these, so they have no tables, and count as unlisted.
  offline: List<Switch> = [],
  // Addresses that a listed switch shares with others, such as a virtual router's. Any of them may
  // be using one, so its sightings aren't kept.
  shared_macs: Map<Mac, List<Switch>> = Map(),
  // Every address that the controller gives for a switch, whether or not it's shared or offline.
  given_macs: List<Mac> = [],
  addresses: Map<Mac, List<Trail>> = Map(),
  // Each address, with each socket on which some round listed it together with another. This goes
  // by round, unlike the evidence for an unlisted switch (`Trail.was_listed_with`). It only says
  // who was on a switch that has been found, and a table may put those devices on different pages.
  // Trails can't say it, since one can span a round that failed before it listed the address.
  accompanied: Set<(Mac, Socket)> = Set(),
  // The sockets that skipped rows named. Each may have heard an address that isn't known.
  doubted: Set<Socket> = Set(),
  router: Mac? = none,
  labels: Map<Mac, Label> = Map(),
  skipped_leases: Size = 0,
}

// Starts a survey of these switches.
pub fn Survey.of(online: [Switch], offline: [Switch]) -> Survey {
  claim have_own_macs(result.switches)

  all = online + offline
  var shared_macs = Map<Mac, List<Switch>>()
  for mac in online.flat_map(switch => switch.macs) {
    owners = all.filter(switch => switch.macs.has(mac))
    if owners.size > 1 and mac.is_device() { shared_macs[mac] = owners }
  }

  Survey {
    switches: List.filled_by(online.size, at => with_own_macs(all, at)),
    offline: List.filled_by(offline.size, at => with_own_macs(all, online.size + at)),
    shared_macs,
    given_macs: all.flat_map(switch => switch.macs),
  }
}

// The switch at this position, with one of each address that no other has.
fn with_own_macs(switches: [Switch], at: Size) -> Switch {
  claim every i, mac in result.macs {
    switches[at].macs.has(mac)
      and (every j, other in result.macs { mac != other or i == j })
      and every b, other in switches { b == at or not other.macs.has(mac) }
  }

  var macs = List<Mac>()
  for mac in switches[at].macs {
    if not has_other_owner(switches, at, mac) { macs.push_unique(mac) }
  }

  Switch { ..switches[at], macs }
}

fn has_other_owner(switches: [Switch], at: Size, mac: Mac) -> Bool {
  for other, switch in switches {
    if other != at and switch.macs.has(mac) { return true }
  }

  false
}

pub fn Survey.is_switch(self, mac: Mac) -> Bool { @switches.any(switch => switch.macs.has(mac)) }

// A listed switch's addresses, along with those that it shares.
pub fn Survey.macs_of(self, switch: Switch) -> List<Mac> {
  switch.macs
    + @shared_macs.keys().filter(mac => @shared_macs[mac].any(each => each.id == switch.id))
}

// Adds rows, in the order they were read. All of a table's rows for a round have to come together.
pub fn Survey.add(edit self, rows: [(Mac, Sighting)]) {
  var first_listed = Map<(Socket, Size), Mac>()
  for (mac, sighting) in rows {
    // Some switches list their own address, on a port that isn't a socket.
    is_own = @switches[sighting.socket.switch].macs.has(mac)
    if is_own or @shared_macs.has(mac) or not mac.is_device() { continue }

    record(edit @addresses.get_or_insert(mac, []), sighting)
    first = first_listed.get_or_insert((sighting.socket, sighting.round), mac)
    if first != mac {
      @accompanied.add((first, sighting.socket))
      @accompanied.add((mac, sighting.socket))
    }
  }
}
