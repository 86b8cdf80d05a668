// Finds the cables between listed switches, and the unlisted switches on them.
import ./bearings { Bearings }
import ./trails { Port, Socket }

// `port` is none if the tables don't show which of the switch's sockets it is.
pub data End { switch: Size, port: Port? }

// Switches that are joined with no listed switch between them. It's a plain cable, unless something
// else is joined there too, which takes a switch that nobody listed.
pub data Link { ends: List<End>, has_unlisted: Bool }

pub fn End.socket(self) -> Socket? { Socket { switch: @switch, port: try @port } }

pub fn Link.sockets(self) -> List<Socket> { @ends.filter_map(end => end.socket()) }

pub fn Link.has(self, socket: Socket) -> Bool { @ends.any(end => end.socket() == socket) }

// Returns the links that are certain. Each has at least one known socket.
pub fn find(bearings: Bearings) -> List<Link> {
  var links = List<Link>()
  for a in 0..bearings.switch_count() {
    for b in a + 1..bearings.switch_count() {
      if link_between(bearings, a, b) is some(link) { add(edit links, link) }
    }
  }

  links
}

fn link_between(bearings: Bearings, a: Size, b: Size) -> Link? {
  from_a = bearings.port_towards(a, b)
  from_b = bearings.port_towards(b, a)
  if from_a is none and from_b is none { return none }
  for other in 0..bearings.switch_count() {
    if other != a and other != b and may_be_on_path(bearings, other, a, b) { return none }
  }

  Link {
    ends: [End { switch: a, port: from_a }, End { switch: b, port: from_b }],
    has_unlisted: bearings.has_address_between(a, b),
  }
}

// Whether the path from a to b may run through `middle`.
fn may_be_on_path(bearings: Bearings, middle: Size, a: Size, b: Size) -> Bool {
  if bearings.port_towards(middle, a) is some(port) and bearings.port_towards(middle, b) == port {
    return false
  }

  may_be_same_way(bearings, a, b, middle) and may_be_same_way(bearings, b, a, middle)
}

// Whether one socket of `from` may lead to both x and y.
fn may_be_same_way(bearings: Bearings, from: Size, x: Size, y: Size) -> Bool {
  if bearings.port_towards(from, x) is some(port) {
    return bearings.may_lead_to(Socket { switch: from, port }, y)
  }

  port = bearings.port_towards(from, y) else return true
  bearings.may_lead_to(Socket { switch: from, port }, x)
}

// A socket holds one cable, so links that share a socket meet at an unlisted switch.
fn add(edit links: List<Link>, take link: Link) {
  sockets = link.sockets()
  while links.find_where(other => sockets.any(socket => other.has(socket))) is some(at) {
    for end in links.remove(at).ends {
      if link.ends.all(known => known.switch != end.switch) { link.ends.push(end) }
    }

    link.has_unlisted = true
  }

  link.ends.sort_by(end => end.switch)
  links.push(link)
}
