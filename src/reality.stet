// What really went on in an office during a visit. Only claims use this: it says what it means for
// a survey to be true, so that a chart can be proved to be.
part proofs/reality

import ./bearings { Row, Tree, explains, has_branch, is_tree, lead_to }
import ./links { Link }
import ./mac { Mac }
import ./survey { Survey }
import ./trails { Socket, Trail, no_move_splits, was_heard_on }

// From this time until its next stay, the address is at this place.
spec data Stay { mac: Mac, from: Duration, place: Row }

// After the switches, `tree` has a row for every place where a device can be. Any device may move
// between those, as often as it likes.
pub spec data Reality { tree: Tree, stays: List<Stay> }

spec fn Reality.place(self, mac: Mac, time: Duration) -> Row {
  opaque
  stay = @stays.last_where(each => each.mac == mac and each.from <= time) else return []
  stay.place
}

// At this time, the address is somewhere behind the socket.
spec fn Reality.is_behind(self, mac: Mac, socket: Socket, time: Duration) -> Bool {
  place = @place(mac, time)
  @tree.rows.has(place) and socket.switch < place.size and place[socket.switch] == :out(socket.port)
}

// The address was heard within each of the trail's windows, and stayed behind its socket in
// between.
spec fn Reality.left(self, mac: Mac, trail: Trail) -> Bool {
  any first: Duration, last: Duration {
    trail.first.heard.holds(first)
      and trail.last.heard.holds(last)
      and first <= last
      and every time: Duration {
        if first <= time <= last { @is_behind(mac, trail.socket(), time) }
      }
  }
}

pub spec fn Reality.left_all(self, mac: Mac, trails: [Trail]) -> Bool {
  every trail in trails { @left(mac, trail) }
}

pub spec fn Reality.stays_at(self, mac: Mac, place: Row) -> Bool {
  every time: Duration { @place(mac, time) == place }
}

pub spec fn Reality.stays_put(self, mac: Mac) -> Bool { @stays_at(mac, @place(mac, 0s)) }

// Every trail is true, and the switches and the router aren't moved. Any sighting may be missing.
pub spec fn Reality.explains(self, survey: Survey) -> Bool {
  is_tree(@tree)
    and @tree.count == survey.switches.size
    and @tree.count > 0
    and (every mac, trails in survey.addresses { @left_all(mac, trails) })
    and (every at, switch in survey.switches {
      every mac in switch.macs { @stays_at(mac, @tree.rows[at]) }
    })
    and if survey.router is some(mac) { @stays_put(mac) }
}

// There's one place that all of these sockets lead to.
pub spec fn meet(tree: Tree, sockets: [Socket]) -> Bool {
  any place in tree.rows { lead_to(sockets, place) }
}

// No listed switch is behind the socket.
pub spec fn is_last_hop(tree: Tree, socket: Socket) -> Bool {
  is_tree(tree)
    and socket.switch < tree.count
    and every switch in 0..tree.count { tree.rows[switch][socket.switch] != :out(socket.port) }
}
