// Decides where each device is, or may be.
import ./bearings { Bearings }
import ./crowds { Crowd, crowds_of }
import ./links { Link }
import ./mac { Mac }
import ./moves { History, disagree, history_of }
import ./trails { Socket, Trail, simultaneous, was_heard_on }

pub type Place =
  | socket(Socket)    // plugged straight into it
  | unlisted(Socket)  // on an unlisted switch that's plugged into it
  | switch(Size)      // on some socket of this switch, or on an unlisted switch there

pub type Location = located(Place) | possible(Places)

pub type Places = List<Place> where not it.is_empty()

// `moved_from` is the place that it left during the visit, if that's known.
pub data Placement { mac: Mac, location: Location, has_moved: Bool, moved_from: Place? }

// `unlisted` has the sockets with an unlisted switch that isn't on a link.
pub data Placements { devices: List<Placement>, unlisted: List<Socket> }

// What's known of the office.
data Wiring {
  bearings: read Bearings,
  links: [Link],
  crowds: read Map<Socket, Crowd>,
  accompanied: read Set<(Mac, Socket)>,
}

// The socket heard this address, and no other.
pub spec fn heard_only(addresses: Map<Mac, List<Trail>>, socket: Socket, mac: Mac) -> Bool {
  addresses.has(mac)
    and every each, trails in addresses { was_heard_on(trails, socket) == (each == mac) }
}

pub spec fn heard_several(addresses: Map<Mac, List<Trail>>, socket: Socket) -> Bool {
  any a, a_trails in addresses {
    any b, b_trails in addresses {
      a != b and was_heard_on(a_trails, socket) and was_heard_on(b_trails, socket)
    }
  }
}

// The device can't be on the socket that it's said to have left, or on an unlisted switch there.
pub spec fn Placement.is_clear_of_old_place(self) -> Bool {
  left = @moved_from else return true
  every socket: Socket {
    if left == :socket(socket) or left == :unlisted(socket) {
      every place: Place {
        if @location == :located(place) or (@location is :possible(all) and all.has(place)) {
          place != :socket(socket)
            and place != :unlisted(socket)
            and place != :switch(socket.switch)
        }
      }
    }
  }
}

pub fn place_all(
  addresses: Map<Mac, List<Trail>>,
  bearings: Bearings,
  links: [Link],
  doubted: Set<Socket>,
  accompanied: Set<(Mac, Socket)>,
) -> Placements {
  // Each address comes once.
  claim result.devices.map(device => device.mac) == addresses.keys()

  // A device is only put on a socket that can't lead to any listed switch, and that heard it alone.
  claim every device in result.devices {
    if device.location is :located(:socket(socket)) {
      bearings.is_edge(socket)
        and heard_only(addresses, socket, device.mac)
        and not doubted.has(socket)
    }
  }

  // An unlisted switch is only put on such a socket if that heard more than one address.
  claim every socket in result.unlisted {
    bearings.is_edge(socket) and heard_several(addresses, socket)
  }

  // A device is only put on an unlisted switch that has been found, and that it shared.
  claim every device in result.devices {
    every socket: Socket {
      if device.location == :located(:unlisted(socket)) or device.moved_from == :unlisted(socket) {
        (result.unlisted.has(socket) and accompanied.has((device.mac, socket)))
          or links.any(link => link.has_unlisted and link.has(socket))
      }
    }
  }

  claim every device in result.devices { device.is_clear_of_old_place() }

  histories = addresses.map((mac, trails) => history_of(mac, trails, bearings))
  prove every history in histories {
    addresses.has(history.mac) and every socket: Socket {
      history.has(socket) == was_heard_on(addresses[history.mac], socket)
    }
  }

  prove every mac, _ in addresses {
    any history in histories { history.mac == mac }
  }

  crowds = crowds_of(histories, bearings, doubted)
  wiring = Wiring { bearings, links, crowds, accompanied }
  Placements {
    devices: histories.map(history => place(history, wiring)),
    unlisted: crowds.keys().filter(socket => crowds[socket] is :several).sorted(),
  }
}

// ## Placing one device

fn place(history: History, wiring: Wiring) -> Placement {
  claim result.mac == history.mac
  claim result.is_clear_of_old_place()
  claim if result.location is :located(only) { wiring.is_known(only, history.mac) }
  claim if result.moved_from is some(left) { wiring.is_known(left, history.mac) }
  claim if result.location is :located(:socket(socket)) {
    history.has(socket) and wiring.crowds.get(socket) == :one
  }

  places = wiring.narrowed(wiring.places_of(history.since_moving(wiring.bearings)), history.mac)
  Placement {
    mac: history.mac,
    location: wiring.location_among(places, history.mac),
    has_moved: not history.past.is_empty(),
    moved_from: wiring.place_left(history, places),
  }
}

// `places` are where it may be now. It may have come back, if those include the one that it left.
fn Wiring.place_left(self, history: History, places: [Place]) -> Place? {
  on_edges = history.past.filter(trail => @bearings.is_edge(trail.socket()))
  latest = try on_edges.max_by(trail => trail.last.heard.latest)
  [only] = @narrowed(@places_at(latest.socket()), history.mac) else return none
  (:socket(socket) | :unlisted(socket)) = only else return none
  if @is_known(only, history.mac) and not places.any(place => place.includes(socket)) {
    only
  } else {
    none
  }
}

fn Place.includes(self, socket: Socket) -> Bool {
  match self {
    :socket(own) | :unlisted(own) => own == socket
    :switch(switch) => switch == socket.switch
  }
}

fn Wiring.location_among(self, take places: List<Place>, mac: Mac) -> Location {
  if places is [only] and @is_known(only, mac) { :located(only) } else { :possible(places) }
}

fn Wiring.is_known(self, place: Place, mac: Mac) -> Bool {
  match place {
    :socket(socket) => @bearings.is_edge(socket)
    :unlisted(socket) =>
      @has_shared(socket, mac) or @links.any(link => link.has_unlisted and link.has(socket))
    :switch(_) => false
  }
}

// Whether the device was among those that show an unlisted switch on this socket. Otherwise it may
// have had the socket to itself, before or after them.
fn Wiring.has_shared(self, socket: Socket, mac: Mac) -> Bool {
  @crowds.get(socket) == :several and @accompanied.has((mac, socket))
}

// A device isn't straight on a socket that it has shared.
fn Wiring.narrowed(self, take places: List<Place>, mac: Mac) -> List<Place> {
  places.retain(place => not (place is :socket(socket) and @has_shared(socket, mac)))
  places
}

// ## Where trails may lead, whoever left them

// A socket is only named with no unlisted switch beside it if it has one device.
spec fn Wiring.is_hedged(self, places: [Place]) -> Bool {
  every place in places {
    if place is :socket(socket) { @crowds.get(socket) == :one or places.has(:unlisted(socket)) }
  }
}

fn Wiring.places_of(self, groups: [List<Trail>]) -> List<Place> {
  claim @is_hedged(result)
  claim every place in result {
    if place is :socket(socket) {
      any trails in groups { was_heard_on(trails, socket) }
    }
  }

  found = groups.flat_map(trails => @places_among(trails))
  prove @is_hedged(found)
  var places = List<Place>()
  for at, place in found {
    invariant every each: Place { places.has(each) == found[..at].has(each) }

    places.push_unique(place)
  }

  places
}

fn Wiring.places_among(self, trails: [Trail]) -> List<Place> {
  claim @is_hedged(result)
  claim every place in result {
    if place is :socket(socket) { was_heard_on(trails, socket) }
  }

  latest_first = trails.sorted_by(trail => 0s - trail.last.heard.earliest)
  @anchors(latest_first).flat_map(anchor => {
    others =
      latest_first.filter(trail => trail != anchor and not disagree(trail, anchor, @bearings))
    @places_with(anchor, others)
  })
}

// The trails that best say where the device is. There are several if they disagree, since none of
// them is known to be the later.
fn Wiring.anchors(self, latest_first: [Trail]) -> List<Trail> {
  claim every trail in result { latest_first.has(trail) }

  disputed = latest_first.filter(a => latest_first.any(b => disagree(a, b, @bearings)))
  if not disputed.is_empty() { return disputed }
  [latest_first.first_where(trail => @bearings.is_edge(trail.socket())) else latest_first[0]]
}

// Where the device may have been when it left this trail. Only trails from that same time may
// narrow it down, since it may have moved unnoticed before or after.
fn Wiring.places_with(self, anchor: Trail, others: [Trail]) -> List<Place> {
  claim @is_hedged(result)
  claim every place in result {
    if place is :socket(socket) { socket == anchor.socket() or was_heard_on(others, socket) }
  }

  agreed = @places_heard_by(simultaneous([anchor] + others).map(trail => trail.socket()))

  // Trails that agree in pairs may still fit no one place, as when two devices have one address.
  if agreed.is_empty() { @places_heard_by([anchor.socket()]) } else { agreed }
}

// A device is next to some switch, and every other switch hears it from that one's side.
fn Wiring.places_heard_by(self, sockets: [Socket]) -> List<Place> {
  claim @is_hedged(result)
  claim every place in result {
    if place is :socket(socket) { sockets.has(socket) }
  }

  var places = List<Place>()
  for switch in 0..@bearings.switch_count() {
    if sockets.all(socket => socket.switch == switch or @bearings.may_lead_to(socket, switch)) {
      heard_on = sockets.first_where(socket => socket.switch == switch)
      places.append(if heard_on is some(socket) { @places_at(socket) } else { [:switch(switch)] })
    }
  }

  places
}

// Where a device may be if no listed switch is between it and this socket.
fn Wiring.places_at(self, socket: Socket) -> List<Place> {
  claim @is_hedged(result)
  claim every place in result {
    if place is :socket(named) { named == socket }
  }

  if @links.first_where(link => link.has(socket)) is some(link) {
    return [:unlisted(link.unlisted_at())]
  }

  for switch in 0..@bearings.switch_count() {
    if @bearings.port_towards(socket.switch, switch) == socket.port { return [:unlisted(socket)] }
  }

  if @crowds.get(socket) == :one { [:socket(socket)] } else { [:socket(socket), :unlisted(socket)] }
}
