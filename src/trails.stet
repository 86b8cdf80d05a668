// Combines the rounds' sightings of an address, and decides which of them were true at one time.

pub type Port = u32

// `switch` is a position in the list of switches.
pub data Socket { switch: Size, port: Port }
pub Socket is Ordered

// A table never says exactly when an address was heard, only that it was between these times. They
// count from the start of the visit, and are negative for an entry that was there already.
pub data Window { earliest: Duration, latest: Duration }

pub spec fn Window.holds(self, time: Duration) -> Bool { @earliest <= time <= @latest }

// One row of a switch's table. `page` counts the pages of that table through all the rounds.
pub data Sighting {
  socket: Socket,
  round: Size,
  page: Size,
  heard: Window,
  // How many rounds in a row, just before this one, failed before the end of the table.
  failed_rounds: Size = 0,
}

// Whether this carries on from an earlier sighting. An address that a whole table lacked in between
// may have aged out, but it may as well have been unplugged and gone elsewhere.
fn Sighting.continues(self, earlier: Sighting) -> Bool {
  @socket == earlier.socket and @round - @failed_rounds <= earlier.round + 1
}

// An unbroken run of sightings of one address on one socket.
pub data Trail { first: Sighting, last: Sighting }

pub fn Trail.socket(self) -> Socket { @last.socket }

pub spec fn was_heard_on(trails: [Trail], socket: Socket) -> Bool {
  any trail in trails { trail.socket() == socket }
}

// Adds a sighting to an address's trails. Each switch's have to come in the order they were read.
pub fn record(edit trails: List<Trail>, sighting: Sighting) {
  // It lengthens a trail only if it continues that one, which is its switch's latest. So no trail
  // spans a sighting on another of the switch's sockets, or a whole table that lacked the address,
  // and no socket that heard it is forgotten.
  claim trails == old trails + [Trail { first: sighting, last: sighting }]
    or any at in 0..(old trails).size {
      (old trails)[at].socket() == sighting.socket
        and sighting.round - (old trails)[at].last.round - 1 <= sighting.failed_rounds
        and trails
          == (old trails).with_item_at(at, Trail { first: (old trails)[at].first, last: sighting })
        and every later in at + 1..trails.size {
          trails[later].socket().switch != sighting.socket.switch
        }
    }

  if edit trails.last_where(each => each.socket().switch == sighting.socket.switch) is some(trail)
      and sighting.continues(trail.last) {
    trail.last = sighting
  } else {
    trails.push(Trail { first: sighting, last: sighting })
  }
}

// Whether some switch has heard the address on more than one socket.
pub fn changed_socket(trails: [Trail]) -> Bool {
  trails.any(a => trails.any(b => are_rivals(a, b)))
}

// Whether these are on two sockets of one switch.
fn are_rivals(a: Trail, b: Trail) -> Bool {
  a.socket().switch == b.socket().switch and a.socket() != b.socket()
}

// The sockets on which a switch listed the address at the same time as on another, as it does for
// different VLANs. It isn't enough to share a round, since a laptop may move between two pages,
// unless the switch never shows either socket to be the later.
pub fn doubled_sockets(trails: [Trail]) -> Set<Socket> {
  var spans = Map<Socket, Trail>()
  for trail in trails { spans.get_or_insert(trail.socket(), trail).last = trail.last }

  doubled = trails.filter(a => trails.any(b => {
    if not are_rivals(a, b) or not share_a_round(a, b) { return false }
    (x, y) = (spans[a.socket()], spans[b.socket()])
    x.was_listed_with(y) or not (x.is_after(y) or y.is_after(x))
  }))

  Set.of(doubled.map(trail => trail.socket()))
}

fn share_a_round(a: Trail, b: Trail) -> Bool {
  a.first.round <= b.last.round and b.first.round <= a.last.round
}

// Whether the address was heard here after it was last heard on `other`. For one switch, the rounds
// tell that, unless the ages say otherwise.
pub fn Trail.is_after(self, other: Trail) -> Bool {
  if @socket().switch == other.socket().switch {
    return @last.round > other.last.round and @last.heard.latest >= other.last.heard.earliest
  }

  @last.heard.earliest > other.last.heard.latest
}

// Whether the switch listed both addresses at once. A switch forgets a socket's addresses when its
// plug is pulled, so two that took turns on a socket are never listed together. This goes by
// page, unlike `Survey.accompanied`, since it's evidence, and a plug may be pulled within a round.
pub fn Trail.was_listed_with(self, other: Trail) -> Bool {
  @first.page <= other.last.page and other.first.page <= @last.page
}

// A laptop can move without any table contradicting itself, and an old entry stays in a table for
// minutes. So it isn't enough that no move was noticed, or that two rows are from the same round.
// Each trail has to have certainly begun before the other one ended.
fn overlap(a: Trail, b: Trail) -> Bool {
  a.first.heard.latest <= b.last.heard.earliest and b.first.heard.latest <= a.last.heard.earliest
}

// Whenever a move was, no trail may be wholly from before it while another is wholly from after.
pub spec fn no_move_splits(trails: [Trail]) -> Bool {
  every i in 0..trails.size {
    every j in 0..trails.size {
      every move: Duration {
        i == j or not (trails[i].last.heard.earliest < move <= trails[j].first.heard.latest)
      }
    }
  }
}

// Picks trails that no move can have come between, preferring those that come first.
pub fn simultaneous(trails: [Trail]) -> List<Trail> {
  claim every trail in result { trails.has(trail) }
  claim if not trails.is_empty() { result.first() == trails[0] }
  claim no_move_splits(result)

  var picked = List<Trail>()
  for trail in trails {
    if picked.all(other => overlap(trail, other)) { picked.push(trail) }
  }

  picked
}

// The trails that were all true at one time, as evidence for cables. An address that's
// known to have moved gives none, since it may also have gone away and come back between sightings.
pub fn evidence(trails: [Trail]) -> List<Trail> {
  claim every trail in result { trails.has(trail) }
  claim no_move_splits(result)
  claim result.is_empty() == (trails.is_empty() or changed_socket(trails))

  if changed_socket(trails) { return [] }
  longest_first = trails.sorted_by(trail => trail.first.heard.latest - trail.last.heard.earliest)
  simultaneous(longest_first)
}
