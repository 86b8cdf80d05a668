// Decides where each device is, or may be.
import ./bearings { Bearings }
import ./links { Link }
import ./mac { Mac }
import ./trails { Socket, Trail, simultaneous }

pub type Place =
  | socket(Socket)    // plugged straight into it
  | unlisted(Socket)  // on an unlisted switch that's plugged into it
  | switch(Size)      // on some socket of this switch, or on an unlisted switch there

pub type Location = located(Place) | possible(Places)

pub type Places = List<Place> where not it.is_empty()

// `moved_from` is the place that it left during the visit, if that's known.
pub data Placement { mac: Mac, location: Location, has_moved: Bool, moved_from: Place? }

// `unlisted` has the sockets with an unlisted switch that isn't on a link.
pub data Placements { devices: List<Placement>, unlisted: List<Socket> }

// An address's trails, split by whether a later one shows that it has left.
data History { mac: Mac, current: List<Trail>, past: List<Trail> }

// A trail on a socket that has no listed switch behind it.
data Occupant { mac: Mac, trail: Trail, is_current: Bool }

// How many devices such a socket has.
type Crowd = one | perhaps_several | several

data Wiring { bearings: read Bearings, links: [Link], crowds: Map<Socket, Crowd> }

pub fn place_all(
  addresses: Map<Mac, List<Trail>>,
  bearings: Bearings,
  links: [Link],
) -> Placements {
  // Each address comes once.
  claim result.devices.map(device => device.mac) == addresses.keys()

  // A device is only put on a socket that can't lead to any listed switch.
  claim every device in result.devices {
    if device.location is :located(:socket(socket)) { bearings.is_edge(socket) }
  }

  histories = addresses.map((mac, trails) => history_of(mac, trails, bearings))
  wiring = Wiring { bearings, links, crowds: crowds_of(histories, bearings) }
  Placements {
    devices: histories.map(history => place(history, wiring)),
    unlisted: wiring.crowds.keys().filter(socket => wiring.crowds[socket] is :several).sorted(),
  }
}

// ## Noticing moves

fn history_of(mac: Mac, trails: [Trail], bearings: Bearings) -> History {
  claim result.mac == mac

  if not trails.any(a => trails.any(b => disagree(a, b, bearings))) {
    return History { mac, current: trails, past: [] }
  }

  // An address that has moved may also have gone away and come back between two sightings, so a
  // trail only says where it was at the last of them.
  var current = List<Trail>(), past = List<Trail>()
  for trail in trails {
    end = Trail { first: trail.last, last: trail.last }
    if trails.any(later => replaces(later, trail, bearings)) {
      past.push(end)
    } else {
      current.push(end)
    }
  }

  // If the ages and the rounds contradict each other, nothing says which trail is the latest.
  if current.is_empty() { return History { mac, current: past, past: [] } }

  past.retain(trail => current.all(other => other.socket() != trail.socket()))
  History { mac, current, past }
}

// A current trail may still be from before a move that other switches noticed. This returns groups
// of trails, of which at least one comes after every move. It's one group if that's known to do so.
fn History.since_moving(self, bearings: Bearings) -> List<List<Trail>> {
  latest = @current.filter(trail => @past.all(left => @is_since(trail, left, bearings)))
  if not latest.is_empty() { return [latest] }

  // Nothing says which of the moves was the last.
  groups = @past
    .map(left => @current.filter(trail => replaces(trail, left, bearings)))
    .filter(group => not group.is_empty())
  if groups.is_empty() { [@current] } else { groups }
}

fn History.is_since(self, trail: Trail, left: Trail, bearings: Bearings) -> Bool {
  disagree(trail, left, bearings) or @current.any(arrival => {
    replaces(arrival, left, bearings) and arrival.first.heard.latest <= trail.last.heard.earliest
  })
}

fn replaces(later: Trail, trail: Trail, bearings: Bearings) -> Bool {
  later.is_after(trail) and disagree(later, trail, bearings)
}

fn disagree(a: Trail, b: Trail, bearings: Bearings) -> Bool {
  not bearings.can_agree(a.socket(), b.socket())
}

// ## Sockets that devices share

fn crowds_of(histories: [History], bearings: Bearings) -> Map<Socket, Crowd> {
  var occupants = Map<Socket, List<Occupant>>()
  for history in histories {
    for at, trail in history.current + history.past {
      if bearings.is_edge(trail.socket()) {
        occupant = Occupant { mac: history.mac, trail, is_current: at < history.current.size }
        occupants.get_or_insert(trail.socket(), []).push(occupant)
      }
    }
  }

  Map.of_pairs(occupants.map((socket, all) => (socket, crowd_of(all))))
}

fn crowd_of(occupants: [Occupant]) -> Crowd {
  if occupants.all(each => each.mac == occupants[0].mac) { return :one }

  // Devices that were never listed together may have taken turns, or one may have aged out.
  current = occupants.filter(each => each.is_current)
  is_shared =
    current.any(a => current.any(b => a.mac != b.mac and a.trail.was_listed_with(b.trail)))
  if is_shared { :several } else { :perhaps_several }
}

// ## Placing one device

fn place(history: History, wiring: Wiring) -> Placement {
  claim result.mac == history.mac
  claim if result.location is :located(:socket(socket)) { wiring.bearings.is_edge(socket) }

  Placement {
    mac: history.mac,
    location: wiring.location_among(wiring.places_of(history.since_moving(wiring.bearings))),
    has_moved: not history.past.is_empty(),
    moved_from: wiring.place_left(history.past),
  }
}

fn Wiring.place_left(self, past: [Trail]) -> Place? {
  on_edges = past.filter(trail => @bearings.is_edge(trail.socket()))
  latest = try on_edges.max_by(trail => trail.last.heard.latest)
  [only] = @places_at(latest.socket()) else return none
  only
}

fn Wiring.location_among(self, take places: List<Place>) -> Location {
  if places is [only] and @is_known(only) { :located(only) } else { :possible(places) }
}

fn Wiring.is_known(self, place: Place) -> Bool {
  match place {
    :socket(socket) => @bearings.is_edge(socket)
    :unlisted(socket) =>
      @crowds.get(socket) == :several or @links.any(link => link.has_unlisted and link.has(socket))
    :switch(_) => false
  }
}

fn Wiring.places_of(self, groups: [List<Trail>]) -> List<Place> {
  var places = List<Place>()
  for trails in groups {
    latest_first = trails.sorted_by(trail => 0s - trail.last.heard.earliest)
    for anchor in @anchors(latest_first) {
      others =
        latest_first.filter(trail => trail != anchor and not disagree(trail, anchor, @bearings))
      for place in @places_with(anchor, others) { places.push_unique(place) }
    }
  }

  places
}

// The trails that best say where the device is. There are several if they disagree, since none of
// them is known to be the later.
fn Wiring.anchors(self, latest_first: [Trail]) -> List<Trail> {
  disputed = latest_first.filter(a => latest_first.any(b => disagree(a, b, @bearings)))
  if not disputed.is_empty() { return disputed }
  [latest_first.first_where(trail => @bearings.is_edge(trail.socket())) else latest_first[0]]
}

// Where the device may have been when it left this trail. Only trails from that same time may
// narrow it down, since it may have moved unnoticed before or after.
fn Wiring.places_with(self, anchor: Trail, others: [Trail]) -> List<Place> {
  narrowed = @places_heard_by(simultaneous([anchor] + others).map(trail => trail.socket()))

  // Trails that agree in pairs may still fit no one place, as when two devices have one address.
  if narrowed.is_empty() { @places_heard_by([anchor.socket()]) } else { narrowed }
}

// A device is next to some switch, and every other switch hears it from that one's side.
fn Wiring.places_heard_by(self, sockets: [Socket]) -> List<Place> {
  var places = List<Place>()
  for switch in 0..@bearings.switch_count() {
    if sockets.all(socket => socket.switch == switch or @bearings.may_lead_to(socket, switch)) {
      heard_on = sockets.first_where(socket => socket.switch == switch)
      places.append(if heard_on is some(socket) { @places_at(socket) } else { [:switch(switch)] })
    }
  }

  places
}

// Where a device may be if no listed switch is between it and this socket.
fn Wiring.places_at(self, socket: Socket) -> List<Place> {
  // An unlisted switch on a link goes by the link's first socket, so that it has just one name.
  if @links.first_where(link => link.has(socket)) is some(link) {
    return [:unlisted(link.sockets()[0])]
  }

  for switch in 0..@bearings.switch_count() {
    if @bearings.port_towards(socket.switch, switch) == socket.port { return [:unlisted(socket)] }
  }

  match @crowds.get(socket) {
    some(:one) => [:socket(socket)]
    some(:several) => [:unlisted(socket)]
    some(:perhaps_several) | none => [:socket(socket), :unlisted(socket)]
  }
}
