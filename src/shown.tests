// What a careful reader could tell from the rows of a made-up office's tables. It takes only the
// plainest steps, and uses none of the program's reasoning, so the program has to find at least
// this.
import ./mac { Mac }
import ./office { Device, Office, Row, Stay, Tables }
import ./trails { Port, Socket }

fn is_surely_before(a: Row, b: Row) -> Bool { a.heard_at + a.doubt < b.heard_at - b.doubt }

// The port on which switch a listed an address of switch b.
fn heard_way(tables: Tables, a: Size, b: Size) -> Port? {
  macs = tables.survey.switches[b].macs
  tables.rows.first_where(row => row.socket.switch == a and macs.has(row.mac))?.socket.port
}

// ## Moves

fn faces_away(tables: Tables, socket: Socket, switch: Size) -> Bool {
  heard_way(tables, socket.switch, switch) is some(port) and port != socket.port
}

fn face_apart(tables: Tables, a: Socket, b: Socket) -> Bool {
  faces_away(tables, a, b.switch) and faces_away(tables, b, a.switch)
}

// Whether the row's switch listed its address on one socket and then another in a single round, and
// later on the first again. It would do that for a device on two VLANs that never moved.
fn suggests_two_vlans(tables: Tables, row: Row) -> Bool {
  own = tables.rows.filter(each => each.mac == row.mac and each.socket.switch == row.socket.switch)
  own.any(a => own.any(b => {
    a.socket != b.socket
      and a.round == b.round
      and own.any(c => c.socket == a.socket and a.page < b.page < c.page)
  }))
}

// Whether one table has this row and another of `rows`, on another socket, with nothing to show
// that a laptop just moved between its pages.
pub fn is_listed_twice(rows: [Row], row: Row) -> Bool {
  own = rows.filter(each => each.socket.switch == row.socket.switch)
  is_last_table = own.all(each => each.round <= row.round)
  own.any(other => {
    other.socket != row.socket
      and (other.page == row.page or (is_last_table and other.round == row.round))
  })
}

// Whether some switch gave this address's rows as it would if the address were on two VLANs.
fn may_be_on_two_vlans(tables: Tables, rows: [Row]) -> Bool {
  rows.any(row => suggests_two_vlans(tables, row) or is_listed_twice(rows, row))
}

// Whether a device can't still have been where it was for `early` when it was heard for `late`.
fn shows_move(tables: Tables, early: Row, late: Row) -> Bool {
  if early.socket.switch == late.socket.switch {
    return early.socket != late.socket and early.round < late.round
  }

  is_surely_before(early, late) and face_apart(tables, early.socket, late.socket)
}

// Whether two switches listed the device on sockets that can't lead to one place.
pub fn shows_two_places(tables: Tables, device: Device) -> Bool {
  rows = tables.rows.filter(row => row.mac == device.mac)
  rows.any(a => rows.any(b => face_apart(tables, a.socket, b.socket)))
}

// The stays of a device that the tables show to be over.
pub fn stays_left(tables: Tables, device: Device) -> List<Stay> {
  rows = tables.rows.filter(row => row.mac == device.mac)
  if may_be_on_two_vlans(tables, rows) { return [] }
  var stays = List<Stay>()
  for at, early in rows {
    is_listed_again = rows[at + 1..].any(row => row.socket == early.socket)
    if not is_listed_again and rows.any(late => shows_move(tables, early, late)) {
      stays.push(device.stays[device.stay_at(early.heard_at)])
    }
  }

  stays
}

// The rows that heard a device at the last of its places, after all that heard it anywhere else.
pub fn final_rows(tables: Tables, device: Device) -> List<Row> {
  rows = tables.rows.filter(row => row.mac == device.mac)
  if may_be_on_two_vlans(tables, rows) { return [] }
  earlier = rows.filter(row => device.stay_at(row.heard_at) < device.stays.size - 1)
  rows.filter(row => earlier.all(early => early.round < row.round and is_surely_before(early, row)))
}

// Each of an address's rows, with the next that the same switch gave for it.
fn successive_rows(tables: Tables, mac: Mac) -> List<(Row, Row)> {
  by_switch = tables.rows.filter(row => row.mac == mac).group_by(row => row.socket.switch).values()
  by_switch.flat_map(own => List.filled_by(own.size - 1, at => (own[at], own[at + 1])))
}

// Whether the switch gave a whole table between these two of its rows.
fn is_lapse(tables: Tables, early: Row, late: Row) -> Bool {
  tables.full_rounds[early.socket.switch].any(round => early.round < round < late.round)
}

// Whether a device went away and came back between two of a switch's rows, while no whole table of
// that switch lacked it, and no switch listed it on a second socket.
pub fn hides_round_trip(office: Office, tables: Tables, device: Device) -> Bool {
  pairs = successive_rows(tables, device.mac)
  pairs.all(((early, late)) => early.socket == late.socket) and pairs.any(((early, late)) => {
    stays = device.stays[device.stay_at(early.heard_at)..=device.stay_at(late.heard_at)]
    not is_lapse(tables, early, late)
      and stays.any(stay => office.port_for(early.socket.switch, stay.jack) != early.socket.port)
  })
}

// ## Cables

// What the tables show of the way from each listed switch to each other.
pub data Ways {
  ports: List<List<Port?>>,
  // For each device whose rows were plainly all true at one time, the sockets that listed it.
  steady: List<List<Socket>>,
}

pub fn ways(office: Office, tables: Tables) -> Ways {
  steady = office.devices
    .filter(device => device.stays.size == 1 and is_steady(tables, device.mac))
    .map(device => tables.rows.filter(row => row.mac == device.mac).map(row => row.socket))
  ports = List.filled_by(
    office.listed,
    a => List.filled_by(office.listed, b => way(tables, steady, a, b)),
  )
  Ways { ports, steady }
}

// Each switch that listed it did so with no lapse, and had begun to hear it before each other one
// stopped.
fn is_steady(tables: Tables, mac: Mac) -> Bool {
  rows = tables.rows.filter(row => row.mac == mac)
  by_switch = rows.group_by(row => row.socket.switch).values()
  if mac == tables.survey.router { return true }
  not successive_rows(tables, mac).any(((early, late)) => is_lapse(tables, early, late))
    and by_switch.all(a => by_switch.all(b => a == b or is_surely_before(a[0], b[b.size - 1])))
}

// If b knows the way to a, then whatever is on b's other sockets is on a's socket towards b.
fn way(tables: Tables, steady: [List<Socket>], a: Size, b: Size) -> Port? {
  if a == b { return none }
  if heard_way(tables, a, b) is some(port) { return port }
  for sockets in steady {
    is_beyond = sockets.any(socket => socket.switch == b and faces_away(tables, socket, a))
    if is_beyond and sockets.first_where(each => each.switch == a) is some(socket) {
      return socket.port
    }
  }

  none
}

// Whether every other switch is known to be behind some other socket.
pub fn Ways.shows_edge(self, socket: Socket) -> Bool {
  for switch, port in @ports[socket.switch] {
    if switch != socket.switch and (port is none or port == socket.port) { return false }
  }

  true
}

pub fn Ways.all_lead_to(self, switch: Size) -> Bool {
  @ports.count(ports => ports[switch] is not none) == @ports.size - 1
}

// Whether a knows the way to b, and no third switch can be on it.
pub fn Ways.shows_link(self, a: Size, b: Size) -> Bool {
  port = @ports[a][b] else return false
  for other, from_other in @ports {
    is_elsewhere = @ports[a][other] is some(its_port) and its_port != port
    sees_both_one_way = from_other[a] is not none and from_other[a] == from_other[b]
    if other != a and other != b and not is_elsewhere and not sees_both_one_way { return false }
  }

  true
}

// Whether a and b each heard some steady device from the other's side.
pub fn Ways.shows_device_between(self, a: Size, b: Size) -> Bool {
  from_a = Socket { switch: a, port: @ports[a][b] else return false }
  from_b = Socket { switch: b, port: @ports[b][a] else return false }
  @steady.any(sockets => sockets.has(from_a) and sockets.has(from_b))
}
