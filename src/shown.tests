// What a careful reader could tell from the rows of a made-up office's tables. It takes only the
// plainest steps, and uses none of the program's reasoning, so the program has to find at least
// this.
import ./office { Device, Row, Tables }
import ./trails { Port, Socket }

fn is_surely_before(a: Row, b: Row) -> Bool { a.heard_at + a.doubt < b.heard_at - b.doubt }

// The port on which switch a listed an address of switch b.
fn heard_way(tables: Tables, a: Size, b: Size) -> Port? {
  macs = tables.survey.switches[b].macs
  tables.rows.first_where(row => row.socket.switch == a and macs.has(row.mac))?.socket.port
}

fn faces_away(tables: Tables, socket: Socket, switch: Size) -> Bool {
  heard_way(tables, socket.switch, switch) is some(port) and port != socket.port
}

// Whether a device can't still have been where it was for `early` when it was heard for `late`.
fn shows_move(tables: Tables, early: Row, late: Row) -> Bool {
  if early.socket.switch == late.socket.switch {
    return early.socket != late.socket and early.round < late.round
  }

  is_surely_before(early, late)
    and faces_away(tables, early.socket, late.socket.switch)
    and faces_away(tables, late.socket, early.socket.switch)
}

// How many of a device's stays the tables show to be over.
pub fn stays_left(tables: Tables, device: Device) -> Size {
  rows = tables.rows.filter(row => row.mac == device.mac)
  var count: Size = 0
  for at, early in rows {
    is_listed_again = rows[at + 1..].any(row => row.socket == early.socket)
    if not is_listed_again and rows.any(late => shows_move(tables, early, late)) {
      count = max(count, device.stay_at(early.heard_at) + 1)
    }
  }

  count
}
