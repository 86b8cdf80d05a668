// Works out which socket of each switch leads to each other switch, from incomplete tables.
//
// It all follows from one fact about a tree. Take any two switches and any address: at least one of
// the two hears the address on the socket that faces the other. Nothing is ever concluded from an
// address being missing from a table, since it may have aged out.
import ./trails { Port, Socket, Trail }

// Where an address is, as one switch sees it.
pub type Way = unknown | itself | out(Port)

// Where an address was at one time, with a Way for each switch.
pub type Row = List<Way>

// The ports that may lead from one switch to another.
type Facing = any_port | among(List<Port>)

// `rows` begins with one for each switch's own addresses. `facings[a][b]` is from a to b.
pub type Bearings { rows: List<Row>, facings: List<List<Facing>> }

// No tree explains what these two switches have heard.
pub data Contradiction { a: Size, b: Size }

// ## What the claims mean by a tree

// How an office is really wired: a row with nothing unknown for each address, switches first.
pub spec data Tree { count: Int, rows: List<Row> }

pub spec fn is_tree(tree: Tree) -> Bool {
  is_grid(tree.rows, tree.count) and every a in 0..tree.count {
    tree.rows[a][a] is :itself and every b in 0..tree.count { a == b or is_joined(tree.rows, a, b) }
  }
}

// The one fact about a tree, from the top of this file.
spec fn is_joined(rows: [Row], a: Int, b: Int) -> Bool {
  rows[b][a] is :out(_)
    and every at in 0..rows.size { rows[at][a] == rows[b][a] or rows[at][b] == rows[a][b] }
}

spec fn is_grid(rows: [Row], count: Int) -> Bool {
  rows.size >= count and every at in 0..rows.size { rows[at].size == count }
}

// All of these sockets lead to the address in this row of the tree.
pub spec fn lead_to(sockets: [Socket], row: Row) -> Bool {
  every socket in sockets {
    socket.switch < row.size and row[socket.switch] == :out(socket.port)
  }
}

pub spec fn explains(tree: Tree, switches: [List<Socket>], witnesses: [List<Socket>]) -> Bool {
  is_tree(tree)
    and tree.count == switches.size
    and tree.rows.size == switches.size + witnesses.size
    and (every at in 0..switches.size { lead_to(switches[at], tree.rows[at]) })
    and every at in 0..witnesses.size { lead_to(witnesses[at], tree.rows[switches.size + at]) }
}

spec fn row_fits(row: Row, real: Row) -> Bool {
  row.size == real.size and every at in 0..row.size { row[at] is :unknown or row[at] == real[at] }
}

// The rows say nothing that's false of the tree.
spec fn fits(rows: [Row], tree: Tree) -> Bool {
  is_tree(tree)
    and rows.size == tree.rows.size
    and every at in 0..rows.size { row_fits(rows[at], tree.rows[at]) }
}

spec fn fits_pair(rows: [Row], tree: Tree, a: Size, b: Size) -> Bool {
  a < tree.count and b < tree.count and a != b and fits(rows, tree)
}

spec fn admits(facing: Facing, way: Way) -> Bool {
  way is :out(port) and match facing {
    :any_port => true
    :among(ports) => ports.has(port)
  }
}

// The port that really leads from each switch to each other is among those that may.
spec fn facings_fit(facings: [List<Facing>], tree: Tree) -> Bool {
  is_tree(tree) and facings.size == tree.count and every a in 0..tree.count {
    facings[a].size == tree.count
      and every b in 0..tree.count { a == b or admits(facings[a][b], tree.rows[b][a]) }
  }
}

// These bearings say nothing that's false of the tree.
pub spec fn Bearings.fit(self, tree: Tree) -> Bool {
  facings_fit(@facings, tree) and fits(@rows, tree)
}

// Something is joined to the path between these two switches: each has it on its side towards the
// other.
pub spec fn has_branch(tree: Tree, a: Size, b: Size) -> Bool {
  is_tree(tree) and a < tree.count and b < tree.count and any at in 0..tree.rows.size {
    tree.rows[at][a] == tree.rows[b][a] and tree.rows[at][b] == tree.rows[a][b]
  }
}

// ## Deducing

// `switches` has, for each switch, the sockets of the others that heard its own addresses. Each of
// `witnesses` has the sockets that heard some other address at one time.
pub fn deduce(switches: [List<Socket>], witnesses: [List<Socket>]) -> Bearings {
  // No tree that explains the sightings is ever ruled out, or called a contradiction.
  claim every tree: Tree {
    if explains(tree, switches, witnesses) { succeeds and result.fit(tree) }
  }

  count = switches.size
  var rows = List<Row>()
  for switch, sockets in switches {
    invariant rows.size == switch
    invariant every tree: Tree {
      if explains(tree, switches, witnesses) {
        every at in 0..rows.size { row_fits(rows[at], tree.rows[at]) }
      }
    }

    var row = row_of(sockets, count)
    if sockets.first_where(socket => row[socket.switch] != :out(socket.port)) is some(socket) {
      fail Contradiction { a: socket.switch, b: switch }
    }

    row[switch] = :itself
    rows.push(row)
  }

  for done, sockets in witnesses {
    invariant rows.size == count + done
    invariant every tree: Tree {
      if explains(tree, switches, witnesses) {
        every at in 0..rows.size { row_fits(rows[at], tree.rows[at]) }
      }
    }

    rows.push(row_of(sockets, count))
  }

  settle(rows, count)
}

fn row_of(sockets: [Socket], count: Size) -> Row {
  claim result.size == count
  claim every socket in sockets {
    socket.switch < count and result[socket.switch] is not :unknown
  }

  claim every real: Row {
    if real.size == count and lead_to(sockets, real) { row_fits(result, real) }
  }

  var row = List.filled(count, Way.unknown)
  for socket in sockets { row[socket.switch] = :out(socket.port) }

  row
}

// Fills in the rows until nothing more follows.
fn settle(take rows: List<Row>, count: Size) -> Bearings {
  claim every tree: Tree {
    if tree.count == count and fits(old rows, tree) {
      succeeds and facings_fit(result.facings, tree) and fits(result.rows, tree)
    }
  }

  loop {
    invariant every tree: Tree {
      if tree.count == count and fits(old rows, tree) { fits(rows, tree) }
    }

    facings = List.filled_by(count, a => List.filled_by(count, b => facing(rows, a, b)))
    prove every tree: Tree {
      if tree.count == count and fits(old rows, tree) {
        fits(rows, tree) and facings_fit(facings, tree)
      }
    }

    var has_learned = false
    for a in 0..count {
      for b in 0..count {
        if a == b { continue }
        if facings[a][b] is :among([]) { fail Contradiction { a, b } }
        if facings[a][b].only() is some(port) {
          if fill_in(edit rows, a, port, b, facings[b][a]) { has_learned = true }
        }
      }
    }

    if not has_learned { return Bearings { rows, facings } }
  }
}

// Given that `port` leads from a to b, it also leads to whatever is on b's far side. Returns
// whether that was news.
fn fill_in(edit rows: List<Row>, a: Size, port: Port, b: Size, back: Facing) -> Bool {
  claim every tree: Tree {
    if fits_pair(old rows, tree, a, b)
        and tree.rows[b][a] == :out(port)
        and admits(back, tree.rows[a][b]) {
      fits(rows, tree)
    }
  }

  var has_learned = false
  for edit row in rows {
    if row[a] is :unknown and row[b] is not :unknown and not back.allows(row[b]) {
      row[a] = :out(port)
      has_learned = true
    }
  }

  has_learned
}

fn facing(rows: [Row], a: Size, b: Size) -> Facing {
  claim every tree: Tree {
    if fits_pair(rows, tree, a, b) { admits(result, tree.rows[b][a]) }
  }

  ways = suspects(rows, a, b) else return :any_port
  var ports = List<Port>()
  if ways[0] is :out(port) and could_face(rows, a, port, b) { ports.push(port) }
  if ways[1] is :out(port) and ways[1] != ways[0] and could_face(rows, a, port, b) {
    ports.push(port)
  }

  :among(ports)
}

// Two ways out of a, of which one leads to b. If b hears two addresses in different ways, they
// can't both be on its side towards a, so a hears one of them on its side towards b.
fn suspects(rows: [Row], a: Size, b: Size) -> [Way; 2]? {
  claim every tree: Tree {
    if fits_pair(rows, tree, a, b) and result is some(ways) {
      tree.rows[b][a] == ways[0] or tree.rows[b][a] == ways[1]
    }
  }

  if rows[b][a] is not :unknown { return [rows[b][a], rows[b][a]] }
  first = try rows.first_where(row => both_heard(row, a, b))
  second = try rows.first_where(row => both_heard(row, a, b) and row[b] != first[b])
  [first[a], second[a]]
}

fn both_heard(row: Row, a: Size, b: Size) -> Bool {
  row[a] is not :unknown and row[b] is not :unknown
}

// If `port` leads from a to b, then b hears all that's behind a's other sockets on a single socket.
fn could_face(rows: [Row], a: Size, port: Port, b: Size) -> Bool {
  claim every tree: Tree {
    if fits_pair(rows, tree, a, b) and tree.rows[b][a] == :out(port) { result }
  }

  var back = Way.unknown
  for row in rows {
    invariant every tree: Tree {
      if fits_pair(rows, tree, a, b) and tree.rows[b][a] == :out(port) {
        back is :unknown or back == tree.rows[a][b]
      }
    }

    if both_heard(row, a, b) and row[a] != :out(port) {
      if row[b] is :itself or (back is not :unknown and row[b] != back) { return false }
      back = row[b]
    }
  }

  true
}

fn Facing.allows(self, way: Way) -> Bool {
  claim result == admits(self, way)

  :out(port) = way else return false
  match self {
    :any_port => true
    :among(ports) => ports.has(port)
  }
}

fn Facing.only(self) -> Port? {
  :among([port]) = self else return none
  port
}

// ## What follows

// Bearings that rule nothing out.
pub fn Bearings.unknown(count: Size) -> Bearings {
  Bearings { rows: [], facings: List.filled(count, List.filled(count, Facing.any_port)) }
}

pub fn Bearings.switch_count(self) -> Size { @facings.size }

// Whether this other switch may be somewhere behind the socket.
pub fn Bearings.may_lead_to(self, socket: Socket, switch: Size) -> Bool {
  claim every tree: Tree {
    if facings_fit(@facings, tree)
        and socket.switch < tree.count
        and switch < tree.count
        and switch != socket.switch {
      if tree.rows[switch][socket.switch] == :out(socket.port) { result }
    }
  }

  switch != socket.switch and @facings[socket.switch][switch].allows(:out(socket.port))
}

// The port that certainly leads from a to b.
pub fn Bearings.port_towards(self, a: Size, b: Size) -> Port? {
  claim every tree: Tree {
    if facings_fit(@facings, tree) and result is some(port) { tree.rows[b][a] == :out(port) }
  }

  if a == b { none } else { @facings[a][b].only() }
}

// Whether there's certainly no listed switch behind the socket.
pub fn Bearings.is_edge(self, socket: Socket) -> Bool {
  claim every tree: Tree {
    if facings_fit(@facings, tree) and socket.switch < tree.count and result {
      every switch in 0..tree.count {
        switch == socket.switch or tree.rows[switch][socket.switch] != :out(socket.port)
      }
    }
  }

  for switch in 0..@switch_count() {
    if @may_lead_to(socket, switch) { return false }
  }

  true
}

// Whether both sockets can have heard an address that stayed in one place.
pub fn Bearings.can_agree(self, a: Socket, b: Socket) -> Bool {
  a == b or @may_lead_to(a, b.switch) or @may_lead_to(b, a.switch)
}

pub fn Bearings.can_all_agree(self, trails: [Trail]) -> Bool {
  trails.all(a => trails.all(b => @can_agree(a.socket(), b.socket())))
}

// Whether a and b each certainly have some address on their side towards the other.
pub fn Bearings.has_address_between(self, a: Size, b: Size) -> Bool {
  claim every tree: Tree {
    if @fit(tree) and result { has_branch(tree, a, b) }
  }

  from_a = @port_towards(a, b) else return false
  from_b = @port_towards(b, a) else return false
  @rows.any(row => row[a] == :out(from_a) and row[b] == :out(from_b))
}
