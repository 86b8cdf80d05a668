// Works out which socket of each switch leads to each other switch, from incomplete tables.
//
// It all follows from one fact about a tree. Take any two switches and any address: at least one of
// the two hears the address on the socket that faces the other. Nothing is ever concluded from an
// address being missing from a table, since it may have aged out.
import ./trails { Port, Socket }

// Where an address is, as one switch sees it.
type Way = unknown | itself | out(Port)

// Where an address was at one time, with a Way for each switch.
type Row = List<Way>

// The ports that may lead from one switch to another.
type Facing = any_port | among(List<Port>)

// `rows` begins with one for each switch's own addresses. `facings[a][b]` is from a to b.
pub type Bearings { rows: List<Row>, facings: List<List<Facing>> }

// No tree explains what these two switches have heard.
pub data Contradiction { a: Size, b: Size }

// `switches` has, for each switch, the sockets of the others that heard its own addresses. Each of
// `witnesses` has the sockets that heard some other address at one time.
pub fn deduce(switches: [List<Socket>], witnesses: [List<Socket>]) -> Bearings {
  count = switches.size
  var rows = List<Row>()
  for switch, sockets in switches {
    var row = row_of(sockets, count)
    if sockets.first_where(socket => row[socket.switch] != :out(socket.port)) is some(socket) {
      fail Contradiction { a: socket.switch, b: switch }
    }

    row[switch] = :itself
    rows.push(row)
  }

  for sockets in witnesses { rows.push(row_of(sockets, count)) }
  settle(rows, count)
}

fn row_of(sockets: [Socket], count: Size) -> Row {
  var row = List.filled(count, Way.unknown)
  for socket in sockets { row[socket.switch] = :out(socket.port) }
  row
}

// Fills in the rows until nothing more follows.
fn settle(take rows: List<Row>, count: Size) -> Bearings {
  loop {
    facings = List.filled_by(count, a => List.filled_by(count, b => facing(rows, a, b)))
    var has_learned = false
    for a in 0..count {
      for b in 0..count {
        if a == b { continue }
        if facings[a][b] is :among([]) { fail Contradiction { a, b } }
        if facings[a][b].only() is some(port) {
          if fill_in(edit rows, a, port, b, facings[b][a]) { has_learned = true }
        }
      }
    }

    if not has_learned { return Bearings { rows, facings } }
  }
}

// Given that `port` leads from a to b, it also leads to whatever is on b's far side. Returns
// whether that was news.
fn fill_in(edit rows: List<Row>, a: Size, port: Port, b: Size, back: Facing) -> Bool {
  var has_learned = false
  for edit row in rows {
    if row[a] is :unknown and row[b] is not :unknown and not back.allows(row[b]) {
      row[a] = :out(port)
      has_learned = true
    }
  }

  has_learned
}

fn facing(rows: [Row], a: Size, b: Size) -> Facing {
  ways = suspects(rows, a, b) else return :any_port
  var ports = List<Port>()
  for way in ways {
    if way is :out(port) and could_face(rows, a, port, b) { ports.push_unique(port) }
  }

  :among(ports)
}

// Two ways out of a, of which one leads to b. If b hears two addresses in different ways, they
// can't both be on its side towards a, so a hears one of them on its side towards b.
fn suspects(rows: [Row], a: Size, b: Size) -> [Way; 2]? {
  if rows[b][a] is not :unknown { return [rows[b][a], rows[b][a]] }
  first = try rows.first_where(row => both_heard(row, a, b))
  second = try rows.first_where(row => both_heard(row, a, b) and row[b] != first[b])
  [first[a], second[a]]
}

fn both_heard(row: Row, a: Size, b: Size) -> Bool {
  row[a] is not :unknown and row[b] is not :unknown
}

// If `port` leads from a to b, then b hears all that's behind a's other sockets on a single socket.
fn could_face(rows: [Row], a: Size, port: Port, b: Size) -> Bool {
  var back = Way.unknown
  for row in rows {
    if both_heard(row, a, b) and row[a] != :out(port) {
      if row[b] is :itself or (back is not :unknown and row[b] != back) { return false }
      back = row[b]
    }
  }

  true
}

fn Facing.allows(self, way: Way) -> Bool {
  :out(port) = way else return false
  match self {
    :any_port => true
    :among(ports) => ports.has(port)
  }
}

fn Facing.only(self) -> Port? {
  :among([port]) = self else return none
  port
}

// Bearings that rule nothing out.
pub fn Bearings.unknown(count: Size) -> Bearings {
  Bearings { rows: [], facings: List.filled(count, List.filled(count, Facing.any_port)) }
}

pub fn Bearings.switch_count(self) -> Size { @facings.size }

// Whether this other switch may be somewhere behind the socket.
pub fn Bearings.may_lead_to(self, socket: Socket, switch: Size) -> Bool {
  switch != socket.switch and @facings[socket.switch][switch].allows(:out(socket.port))
}

// The port that certainly leads from a to b.
pub fn Bearings.port_towards(self, a: Size, b: Size) -> Port? {
  if a == b { none } else { @facings[a][b].only() }
}

// Whether there's certainly no listed switch behind the socket.
pub fn Bearings.is_edge(self, socket: Socket) -> Bool {
  claim result == every switch in 0..@switch_count() { not @may_lead_to(socket, switch) }

  for switch in 0..@switch_count() {
    if @may_lead_to(socket, switch) { return false }
  }

  true
}

// Whether both sockets can have heard an address that stayed in one place.
pub fn Bearings.can_agree(self, a: Socket, b: Socket) -> Bool {
  a == b or @may_lead_to(a, b.switch) or @may_lead_to(b, a.switch)
}

// Whether a and b each certainly have some address on their side towards the other.
pub fn Bearings.has_address_between(self, a: Size, b: Size) -> Bool {
  from_a = @port_towards(a, b) else return false
  from_b = @port_towards(b, a) else return false
  @rows.any(row => row[a] == :out(from_a) and row[b] == :out(from_b))
}
