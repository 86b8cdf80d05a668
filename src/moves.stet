// Notices that an address has moved during the visit.
import ./bearings { Bearings }
import ./mac { Mac }
import ./trails { Socket, Trail, doubled_sockets, was_heard_on }

// An address's trails, split by whether a later one shows that it has left.
pub data History { mac: Mac, current: List<Trail>, past: List<Trail> }

pub spec fn History.has(self, socket: Socket) -> Bool {
  was_heard_on(@current, socket) or was_heard_on(@past, socket)
}

pub fn history_of(mac: Mac, trails: [Trail], bearings: Bearings) -> History {
  claim result.mac == mac
  claim every socket: Socket { result.has(socket) == was_heard_on(trails, socket) }

  if bearings.can_all_agree(trails) { return History { mac, current: trails, past: [] } }

  doubled = doubled_sockets(trails).keys().group_by(socket => socket.switch).values()

  // An address that has moved may also have gone away and come back between two sightings, so a
  // trail only says where it was at the last of them.
  var current = List<Trail>(), past = List<Trail>()
  for at, trail in trails {
    invariant every socket: Socket {
      (was_heard_on(current, socket) or was_heard_on(past, socket))
        == was_heard_on(trails[..at], socket)
    }

    end = Trail { first: trail.last, last: trail.last }
    if trails.any(
      later => replaces(later, trail, bearings) and not coexist(later, trail, doubled, bearings)
    ) {
      past.push(end)
    } else {
      current.push(end)
    }
  }

  // If the ages and the rounds contradict each other, nothing says which trail is the latest.
  if current.is_empty() { return History { mac, current: past, past: [] } }

  past.retain(trail => current.all(other => other.socket() != trail.socket()))
  History { mac, current, past }
}

// A current trail may still be from before a move that other switches noticed. This returns groups
// of trails, of which at least one comes after every move. It's one group if that's known to do so.
pub fn History.since_moving(self, bearings: Bearings) -> List<List<Trail>> {
  claim every group in result {
    every trail in group { @current.has(trail) }
  }

  latest = @current.filter(trail => @past.all(left => @is_since(trail, left, bearings)))
  if not latest.is_empty() { return [latest] }

  // Nothing says which of the moves was the last.
  groups = @past
    .map(left => @current.filter(trail => replaces(trail, left, bearings)))
    .filter(group => not group.is_empty())
  if groups.is_empty() { [@current] } else { groups }
}

fn History.is_since(self, trail: Trail, left: Trail, bearings: Bearings) -> Bool {
  disagree(trail, left, bearings) or @current.any(arrival => {
    replaces(arrival, left, bearings) and arrival.first.heard.latest <= trail.last.heard.earliest
  })
}

fn replaces(later: Trail, trail: Trail, bearings: Bearings) -> Bool {
  later.is_after(trail) and disagree(later, trail, bearings)
}

// Whether the address may be in both places at once. `doubled` has the sockets of each switch that
// listed it on several at once. After that, ages alone show no move, and nor does any row that goes
// missing show one from behind one of those sockets to behind another.
fn coexist(later: Trail, trail: Trail, doubled: [List<Socket>], bearings: Bearings) -> Bool {
  if doubled.is_empty() { return false }
  later.last.round <= trail.last.round or doubled.any(sockets => sockets.any(a => {
    bearings.can_agree(a, trail.socket())
      and sockets.any(b => b != a and bearings.can_agree(b, later.socket()))
  }))
}

pub fn disagree(a: Trail, b: Trail, bearings: Bearings) -> Bool {
  not bearings.can_agree(a.socket(), b.socket())
}
