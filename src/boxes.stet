// Reads the technician's file of the boxes that they know about.
import addr
import csv
import unicode
import ./mac { Mac }
import ./trails { Port }

pub type Kind = wifi | phone | switch

// How a box can be found. `switch` is an id or a name, which only the controller can settle.
pub type Clue = address(Mac) | socket(switch: Text, port: Port)

pub data KnownBox { name: Text, kind: Kind, clue: Clue }

pub data BadLine { line: Size, reason: Text }

const header: List<Text> = ["name", "kind", "address", "switch", "socket"]

// The boxes, in the file's order.
pub fn parse(contents: [u8]) -> List<KnownBox> {
  rows = rows_of(contents)
  if rows.first()?.cells != header {
    reason = "the header has to be {header.join(",")}"
    fail BadLine { line: rows.first()?.line else 1, reason }
  }

  var boxes = List<KnownBox>(), macs = Set<Mac>()
  for row in rows[1..] {
    box = row.box()
    if box.clue is :address(mac) {
      if macs.has(mac) { fail row.fault("an earlier row has {mac} too") }
      macs.add(mac)
    }

    boxes.push(box)
  }

  boxes
}

data Row { line: Size, cells: List<Text> }

// The rows that aren't blank.
fn rows_of(contents: [u8]) -> List<Row> {
  text = contents.utf8() else {
    at = contents.split('\n').list().find_where(line => line.utf8() is none)
      else panic("no character spans two lines")
    fail BadLine { line: at + 1, reason: "it isn't UTF-8, so save the file as CSV UTF-8" }
  }

  // Some spreadsheets on a Mac end each line with just a CR.
  repaired = csv.repair(text, ',', csv.Leniency { allow_lone_cr: true })
  var reader = csv.reader(repaired, ','), rows = List<Row>()
  while reader.next() catch e { fail BadLine { line: e.line, reason: "{e.kind.message()}" } } {
    cells = reader.row.map(cell => copy unicode.trim(cell))
    if cells.any(cell => not cell.is_empty()) { rows.push(Row { line: reader.line, cells }) }
  }

  rows
}

fn Row.box(self) -> KnownBox {
  [name, kind, address, switch, socket] = @cells else fail @fault("a row has to have five cells")
  if name.is_empty() { fail @fault("a box needs a name") }
  KnownBox {
    name,
    kind: Kind.from_name(kind) else fail @fault("the kind has to be wifi, phone or switch"),
    clue: @clue(address, switch, socket),
  }
}

fn Row.clue(self, address: Str, switch: Str, socket: Str) -> Clue {
  match (address.is_empty(), switch.is_empty(), socket.is_empty()) {
    (false, true, true) =>
      :address(mac_of(address) else fail @fault("the address isn't a hardware address"))
    (true, false, false) =>
      :socket(switch, port_of(socket) else fail @fault("the socket isn't a socket's number"))
    else => fail @fault("a box needs either an address, or a switch and a socket")
  }
}

// An IP address may have twelve digits too.
fn mac_of(text: Str) -> Mac? {
  if is_ip_address(text) { none } else { Mac.read(text) }
}

// `addr.parse` doesn't take leading zeros, which a spreadsheet may have so that it sorts well.
fn is_ip_address(text: Str) -> Bool {
  parts = text.split('.').list()
  addr.parse(text) is not none
    or (parts.size == 4
      and parts.all(part => part.size <= 3 and part.parse_digits(10) is some(n) and n <= 255))
}

fn port_of(digits: Str) -> Port? { Port.of(try digits.parse_digits(10)) }

fn Row.fault(self, reason: Str) -> BadLine { BadLine { line: @line, reason } }
