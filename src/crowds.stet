// Judges whether devices share a socket.
import ./bearings { Bearings }
import ./mac { Mac }
import ./moves { History }
import ./trails { Socket, Trail }

// How many devices a socket has, if there's no listed switch behind it.
pub type Crowd = one | perhaps_several | several

// One of an address's trails, among those of the others on its socket.
data Occupant { mac: Mac, trail: Trail, is_current: Bool }

spec fn is_unshared(histories: [History], socket: Socket) -> Bool {
  every a in histories {
    every b in histories {
      if a.has(socket) and b.has(socket) { a.mac == b.mac }
    }
  }
}

pub fn crowds_of(
  histories: [History],
  bearings: Bearings,
  doubted: Set<Socket>,
) -> Map<Socket, Crowd> {
  claim every socket, crowd in result {
    bearings.is_edge(socket)
      and if is_unshared(histories, socket) {
        crowd == if doubted.has(socket) { :perhaps_several } else { :one }
      } else {
        crowd is not :one
      }
  }

  occupants = occupants_of(histories)
  by_socket = occupants.group_by(each => each.trail.socket())
  prove every socket, all in by_socket {
    (every each in all { occupants.has(each) and each.trail.socket() == socket })
      and every each in occupants {
        if each.trail.socket() == socket { all.has(each) }
      }
  }

  prove every socket, all in by_socket {
    (every a in all {
      every b in all { a.mac == b.mac }
    }) == is_unshared(histories, socket)
  }

  var crowds = Map<Socket, Crowd>()
  for socket, all in by_socket {
    if bearings.is_edge(socket) { crowds[socket] = crowd_of(all, doubted.has(socket)) }
  }

  crowds
}

fn occupants_of(histories: [History]) -> List<Occupant> {
  claim every each in result {
    any history in histories { history.mac == each.mac and history.has(each.trail.socket()) }
  }

  claim every history in histories {
    every socket: Socket {
      if history.has(socket) {
        any each in result { each.mac == history.mac and each.trail.socket() == socket }
      }
    }
  }

  histories.flat_map(history => {
    history.current.map(trail => Occupant { mac: history.mac, trail, is_current: true })
      + history.past.map(trail => Occupant { mac: history.mac, trail, is_current: false })
  })
}

fn crowd_of(occupants: [Occupant], is_doubted: Bool) -> Crowd {
  spec is_alone = every a in occupants {
    every b in occupants { a.mac == b.mac }
  }

  claim (result is :one) == (is_alone and not is_doubted)
  claim if result is :several { not is_alone }

  // A row that was skipped may have been another device's, or this one's.
  if occupants.all(each => each.mac == occupants[0].mac) {
    return if is_doubted { :perhaps_several } else { :one }
  }

  // Devices that were never listed together may have taken turns, or one may have aged out.
  current = occupants.filter(each => each.is_current)
  is_shared =
    current.any(a => current.any(b => a.mac != b.mac and a.trail.was_listed_with(b.trail)))
  if is_shared { :several } else { :perhaps_several }
}
