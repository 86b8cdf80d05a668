// Finds the cables between listed switches, and the unlisted switches on them.
import ./bearings { Bearings, Tree, has_branch, is_tree }
import ./trails { Port, Socket }

// `port` is none if the tables don't show which of the switch's sockets it is.
pub data End { switch: Size, port: Port? }

// Switches that are joined with no listed switch between them. It's a plain cable, unless something
// else is joined there too, which takes a switch that nobody listed.
pub data Link { ends: List<End>, has_unlisted: Bool }

pub fn End.socket(self) -> Socket? { Socket { switch: @switch, port: try @port } }

pub fn Link.sockets(self) -> List<Socket> { @ends.filter_map(end => end.socket()) }

pub fn Link.has(self, socket: Socket) -> Bool { @ends.any(end => end.socket() == socket) }

// An unlisted switch on a link goes by the link's first socket, so that it has just one name.
pub fn Link.unlisted_at(self) -> Socket { @sockets()[0] }

// ## What the claims mean by a link

// No listed switch is between these two: each of the others has both behind one socket.
spec fn are_neighbors(tree: Tree, a: Size, b: Size) -> Bool {
  is_tree(tree) and a < tree.count and b < tree.count and a != b and every other in 0..tree.count {
    other == a or other == b or tree.rows[a][other] == tree.rows[b][other]
  }
}

// The end's switch is a neighbor of `other`, and its port, if it names one, leads there.
spec fn faces(tree: Tree, end: End, other: Size) -> Bool {
  are_neighbors(tree, end.switch, other)
    and if end.port is some(port) { tree.rows[other][end.switch] == :out(port) }
}

spec fn all_face(tree: Tree, ends: [End]) -> Bool {
  every x in ends {
    every y in ends { x.switch == y.switch or faces(tree, x, y.switch) }
  }
}

// Nothing but an unlisted switch can join a third thing to the path between two neighbors.
pub spec fn Link.is_real(self, tree: Tree) -> Bool {
  all_face(tree, @ends) and (@has_unlisted or @ends.size == 2) and any x in @ends {
    any y in @ends {
      x.switch != y.switch and if @has_unlisted { has_branch(tree, x.switch, y.switch) }
    }
  }
}

// ## Finding links

// Returns the links that are certain. Each has at least one known socket.
pub fn find(bearings: Bearings) -> List<Link> {
  // A cable that's drawn is there, and so is an unlisted switch that's drawn on one.
  claim every tree: Tree {
    if bearings.fit(tree) {
      every link in result { link.is_real(tree) }
    }
  }

  var links = List<Link>()
  for a in 0..bearings.switch_count() {
    for b in a + 1..bearings.switch_count() {
      if link_between(bearings, a, b) is some(link) { add(edit links, link) }
    }
  }

  links
}

fn link_between(bearings: Bearings, a: Size, b: Size) -> Link? {
  claim every tree: Tree {
    if bearings.fit(tree) and a < b < tree.count and result is some(link) { link.is_real(tree) }
  }

  from_a = bearings.port_towards(a, b)
  from_b = bearings.port_towards(b, a)
  if from_a is none and from_b is none { return none }
  for other in 0..bearings.switch_count() {
    if other != a and other != b and may_be_on_path(bearings, other, a, b) { return none }
  }

  Link {
    ends: [End { switch: a, port: from_a }, End { switch: b, port: from_b }],
    has_unlisted: bearings.has_address_between(a, b),
  }
}

// Whether the path from a to b may run through `middle`.
fn may_be_on_path(bearings: Bearings, middle: Size, a: Size, b: Size) -> Bool {
  claim every tree: Tree {
    if bearings.fit(tree)
        and a < tree.count
        and b < tree.count
        and middle < tree.count
        and a != b
        and middle != a
        and middle != b {
      result or tree.rows[a][middle] == tree.rows[b][middle]
    }
  }

  if bearings.port_towards(middle, a) is some(port) and bearings.port_towards(middle, b) == port {
    return false
  }

  may_be_same_way(bearings, a, b, middle) and may_be_same_way(bearings, b, a, middle)
}

// Whether one socket of `from` may lead to both x and y.
fn may_be_same_way(bearings: Bearings, from: Size, x: Size, y: Size) -> Bool {
  if bearings.port_towards(from, x) is some(port) {
    return bearings.may_lead_to(Socket { switch: from, port }, y)
  }

  port = bearings.port_towards(from, y) else return true
  bearings.may_lead_to(Socket { switch: from, port }, x)
}

// A socket holds one cable, so links that share a socket meet at an unlisted switch.
fn add(edit links: List<Link>, take link: Link) {
  claim every tree: Tree {
    if (old link).is_real(tree) and (every each in old links { each.is_real(tree) }) {
      every each in links { each.is_real(tree) }
    }
  }

  sockets = link.sockets()
  spec first = link
  spec before = links
  while links.find_where(other => sockets.any(socket => other.has(socket))) is some(at) {
    invariant every socket in sockets { link.has(socket) }
    invariant every tree: Tree {
      if first.is_real(tree) and (every each in before { each.is_real(tree) }) {
        link.is_real(tree) and every each in links { each.is_real(tree) }
      }
    }

    link.join(links.remove(at))
  }

  link.ends.sort_by(end => end.switch)
  links.push(link)
}

fn Link.join(edit self, other: Link) {
  claim every end in old @ends { @ends.has(end) }
  claim every tree: Tree, socket: Socket {
    if (old self).is_real(tree)
        and other.is_real(tree)
        and (old self).has(socket)
        and other.has(socket) {
      @is_real(tree)
    }
  }

  for end in other.ends {
    if @ends.all(known => known.switch != end.switch) {
      @ends.push(end)
      @has_unlisted = true
    }
  }

  prove every tree: Tree, socket: Socket {
    if (old self).is_real(tree)
        and other.is_real(tree)
        and (old self).has(socket)
        and other.has(socket) {
      @is_real(tree)
    }
  } by {
    joined_is_real(tree, old self, other, socket, self)
  }
}

// ## Why joining links is sound

proof fn joined_is_real(tree: Tree, a: Link, b: Link, socket: Socket, joined: Link) {
  require a.is_real(tree) and b.is_real(tree) and a.has(socket) and b.has(socket)
  require every end in a.ends { joined.ends.has(end) }
  require every end in joined.ends { a.ends.has(end) or b.ends.has(end) }
  require joined == a
    or (joined.has_unlisted and any each in joined.ends {
      every known in a.ends { known.switch != each.switch }
    })

  claim joined.is_real(tree)

  shared = End { switch: socket.switch, port: socket.port }
  prove a.ends.has(shared) and b.ends.has(shared)
  prove every x in joined.ends {
    x.switch != shared.switch or x.port is none or x.port == shared.port
  }

  prove every x in joined.ends {
    x.switch == shared.switch or (faces(tree, shared, x.switch) and faces(tree, x, shared.switch))
  }

  // Two neighbors of a switch that are behind one of its sockets are neighbors of each other.
  prove every x in joined.ends {
    every y in joined.ends {
      if x.switch != y.switch { faces(tree, x, y.switch) }
    }
  }

  prove all_face(tree, joined.ends)
}
