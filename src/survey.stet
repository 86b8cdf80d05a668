// All that was read during one visit.
import ./mac { Mac }
import ./trails { Sighting, Trail, record }

pub data Switch { id: Text, name: Text, macs: List<Mac> }

// No address is given twice, so hearing one shows where just one switch is.
pub spec fn have_own_macs(switches: [Switch]) -> Bool {
  every a, first in switches {
    every b, second in switches {
      every i, mac in first.macs {
        every j, other in second.macs { mac != other or (a == b and i == j) }
      }
    }
  }
}

// What the router knows of a device.
pub data Label { name: Text?, ip: Text? }

pub data Survey {
  switches: List<Switch>,
  // The controller has lost touch with these, so they have no tables, and count as unlisted.
  offline: List<Switch> = [],
  addresses: Map<Mac, List<Trail>> = Map(),
  router: Mac? = none,
  labels: Map<Mac, Label> = Map(),
}

pub fn Survey.is_switch(self, mac: Mac) -> Bool { @switches.any(switch => switch.macs.has(mac)) }

// Some switches list their own address, on a port that isn't a socket.
pub fn Survey.add(edit self, mac: Mac, sighting: Sighting) {
  if mac.is_device() and not @switches[sighting.socket.switch].macs.has(mac) {
    record(edit @addresses.get_or_insert(mac, []), sighting)
  }
}
