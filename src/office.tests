// A made-up office whose real wiring is known, and whose switches learn and forget as real ones do.
// It uses none of the program's reasoning.
import random
import ./mac { Mac }
import ./survey { Survey, Switch }
import ./trails { Port, Sighting, Socket, Window }

// A socket of any box, listed or not. The listed boxes have the lowest numbers.
pub data Jack { box: Size, port: Port }

// A device is plugged into `jack` from this time until its next stay begins.
pub data Stay { jack: Jack, from: Duration = -1h }

pub data Device { mac: Mac, stays: List<Stay> }

// The position in `stays` of the one that includes this time.
pub fn Device.stay_at(self, time: Duration) -> Size {
  @stays.find_last_where(stay => stay.from <= time) else panic("the first stay began long ago")
}

fn Device.jacks_since(self, time: Duration) -> List<Jack> {
  @stays[@stay_at(time)..].map(stay => stay.jack)
}

// A row that a table gave, with the time when the switch really heard the address. A reader can
// work that time out to within `doubt`.
pub data Row {
  mac: Mac,
  socket: Socket,
  round: Size,
  page: Size,
  heard_at: Duration,
  doubt: Duration,
}

// What the tables gave during a visit, and the survey that was made of it. `full_rounds` has, for
// each switch, the rounds in which it gave its last page.
pub data Tables { rows: List<Row>, full_rounds: List<List<Int>>, survey: Survey }

pub data Office {
  listed: Size,
  // For each box, the next port that's free.
  free_ports: List<Port>,
  cables: List<(Jack, Jack)> = [],
  // The first is the router.
  devices: List<Device> = [],
  // The listed boxes for which the controller gives no address.
  anonymous: List<Size> = [],
  // The controller knows these among the unlisted boxes, but has lost touch with them.
  offline: List<Switch> = [],
}

const ageing = 300

fn Office.free_jack(edit self, box: Size) -> Jack {
  @free_ports[box] += 1
  Jack { box, port: @free_ports[box] - 1 }
}

fn Office.any_free_jack(edit self, edit rng: random.Rng) -> Jack {
  @free_jack(rng.below(@free_ports.size))
}

fn Office.add_device(edit self, edit rng: random.Rng, box: Size, moves: Bool) {
  var stays: List<Stay> = [Stay { jack: @free_jack(box) }]
  next = if moves { @any_free_jack(edit rng) } else { none }
  from = 1s * rng.between(-100, 70)
  if next is some(jack) { stays.push(Stay { jack, from }) }
  @devices.push(Device { mac: Mac { bits: 0x1000 + @devices.size }, stays })
}

// Each unlisted box gets two devices that stay put, since nothing could reveal one with fewer.
pub fn random_office(edit rng: random.Rng, has_laptops: Bool) -> Office {
  listed = rng.between(1, 6)
  boxes = listed + rng.below(4)
  var office = Office { listed, free_ports: List.filled(boxes, 1) }
  var order = List.filled_by(boxes, box => box)
  rng.shuffle(edit order)
  for at in 1..boxes {
    // Two unlisted boxes in a row look like one.
    parents = order[..at].filter(box => box < listed or order[at] < listed)
    if rng.choice(parents) is some(parent) {
      cable = (office.free_jack(parent), office.free_jack(order[at]))
      office.cables.push(cable)
    } else {
      return random_office(edit rng, has_laptops)
    }
  }

  office.add_device(edit rng, rng.below(boxes), false)
  for box in listed..boxes {
    for _ in 0..2 { office.add_device(edit rng, box, false) }
  }

  for _ in 0..rng.below(16) {
    office.add_device(edit rng, rng.below(boxes), has_laptops and rng.chance(0.5))
  }

  office
}

// An office with laptops, where switches may be offline or lack addresses, and laptops may move
// again.
pub fn awkward_office(edit rng: random.Rng) -> Office {
  var office = random_office(edit rng, has_laptops: true)
  for box in 0..office.free_ports.size {
    if not rng.chance(0.3) { continue }
    if box < office.listed {
      office.anonymous.push(box)
    } else {
      office.offline.push(switch_of(box))
    }

    // Its own traffic, if it has any, now looks like any device's.
    if rng.chance(0.7) { office.devices.push(own_traffic(box)) }
  }

  for at in 0..office.devices.size {
    while office.devices[at].stays.size > 1 and rng.chance(0.5) { office.move_again(edit rng, at) }
  }

  office
}

// The laptop goes to a new jack, or to one that it or another laptop has left.
fn Office.move_again(edit self, edit rng: random.Rng, laptop: Size) {
  from = @devices[laptop].stays.last_items(1)[0].from + 1s * rng.between(5, 60)
  vacant = @devices
    .flat_map(device => device.stays.map(stay => stay.jack))
    .filter(jack => @devices.all(device => not device.jacks_since(from - 1s).has(jack)))
  reused = if rng.chance(0.5) { rng.choice(vacant) } else { none }
  jack = reused else @any_free_jack(edit rng)
  @devices[laptop].stays.push(Stay { jack, from })
}

// An office where a laptop is away for the second round, or just between two rounds, and another
// may borrow its jack. It often goes to an unlisted box, such as an access point, which leaves a
// row.
pub fn office_with_round_trip(edit rng: random.Rng) -> Office {
  var office = random_office(edit rng, has_laptops: false)
  home = office.any_free_jack(edit rng)
  last_box = office.free_ports.size - 1
  away = if rng.chance(0.5) { office.free_jack(last_box) } else { office.any_free_jack(edit rng) }
  back_at = if rng.chance(0.5) { 40s } else { 20s }
  office.add_traveler(home, away, back_at)
  if rng.chance(0.3) {
    elsewhere = office.any_free_jack(edit rng)
    office.add_traveler(elsewhere, home, back_at)
  }

  office
}

fn Office.add_traveler(edit self, home: Jack, away: Jack, back_at: Duration) {
  @devices.push(Device {
    mac: Mac { bits: 0x1000 + @devices.size },
    stays: [
      Stay { jack: home },
      Stay { jack: away, from: 10s },
      Stay { jack: home, from: back_at },
    ],
  })
}

// The same wiring, after the controller has lost touch with its last switch.
pub fn Office.with_one_offline(self) -> Office {
  box = @listed - 1
  Office {
    ..self,
    listed: box,
    offline: @offline + [switch_of(box)],
    devices: @devices + [own_traffic(box)],
  }
}

fn switch_of(box: Size) -> Switch {
  mac = own_traffic(box).mac
  Switch { id: "box{box}", name: "box{box}", macs: [mac] }
}

fn own_traffic(box: Size) -> Device {
  Device { mac: Mac { bits: box + 1 }, stays: [Stay { jack: Jack { box, port: 0 } }] }
}

// The listed switches, as the controller gives them.
pub fn Office.switches(self) -> List<Switch> {
  List.filled_by(@listed, box => {
    if @anonymous.has(box) { Switch { ..switch_of(box), macs: [] } } else { switch_of(box) }
  })
}

// All that a table may list: the devices, and the switches whose addresses the controller gives.
pub fn Office.senders(self) -> List<Device> {
  @devices + List
    .filled_by(@listed, box => box)
    .filter(box => not @anonymous.has(box))
    .map(box => own_traffic(box))
}

// The jack at the other end of this one's cable, if that's a box's.
pub fn Office.far_end(self, jack: Jack) -> Jack? {
  for (a, b) in @cables {
    if a == jack { return b }
    if b == jack { return a }
  }

  none
}

// The port by which a frame from `source` comes into `box`.
pub fn Office.port_for(self, box: Size, source: Jack) -> Port {
  var arrivals: List<Jack> = [source]
  while arrivals.pop() is some(arrival) {
    if arrival.box == box { return arrival.port }
    for port in 1..@free_ports[arrival.box] {
      if port != arrival.port and @far_end(Jack { box: arrival.box, port }) is some(next) {
        arrivals.push(next)
      }
    }
  }

  panic("the office is in one piece")
}

// Where a box lists a device at `now`, having last heard it at `heard_at`. It forgets a socket's
// addresses when the plug is pulled.
pub fn Office.listing(
  self,
  box: Size,
  device: Device,
  heard_at: Duration,
  now: Duration,
) -> Socket? {
  stay = device.stay_at(heard_at)
  jack = device.stays[stay].jack
  if jack.box == box and device.stay_at(now) != stay { return none }
  Socket { switch: box, port: @port_for(box, jack) }
}

// `chance` is how likely a switch is to hear an address in any ten seconds. At 1, tables are full.
pub fn Office.read(
  self,
  edit rng: random.Rng,
  chance: F64,
  has_ages: Bool,
  rounds: Size,
) -> Tables {
  var survey = Survey { switches: @switches(), offline: @offline, router: @devices[0].mac }
  var rows = List<Row>(), sightings = List<(Mac, Sighting)>()
  for device in @senders() {
    for box in 0..@listed {
      if chance < 1.0 and rng.chance(0.2) { continue }
      odds = if chance < 1.0 and rng.chance(0.5) { chance / 8.0 } else { chance }
      offset = rng.below(10)
      frames = List.filled_by(80, i => i * 10 - 400 + offset).filter(_ => rng.chance(odds))
      for round in 0..rounds {
        now = round * 30 + box
        last = frames.last_where(frame => now - ageing < frame <= now) else continue
        socket = @listing(box, device, 1s * last, 1s * now) else continue
        doubt = if has_ages { 1s } else { 1s * ageing }
        if not survey.switches[box].macs.has(device.mac) {
          rows.push(Row { mac: device.mac, socket, round, page: round, heard_at: 1s * last, doubt })
        }

        heard = if has_ages { (last - 1, last + 1) } else { (now - ageing, now) }
        window = Window { earliest: 1s * heard.0, latest: 1s * heard.1 }
        sightings.push((device.mac, Sighting { socket, round, page: round, heard: window }))
      }
    }
  }

  survey.add(sightings)
  Tables { rows, full_rounds: List.filled(@listed, List.filled_by(rounds, round => round)), survey }
}

// The tables, as they'd be if these devices were all one address, on a VLAN each. A switch needn't
// carry every VLAN. Each table now has two pages. Only these devices' rows are given, each still
// with its own address.
pub fn Tables.merged(self, devices: [Device], mac: Mac, edit rng: random.Rng) -> Tables {
  var survey = @survey, rows = List<Row>()
  for device in devices {
    _ = survey.addresses.swap_remove(device.mac)
    for switch in 0..survey.switches.size {
      if rng.chance(0.25) { continue }
      for row in @rows.filter(each => each.mac == device.mac and each.socket.switch == switch) {
        rows.push(Row { ..row, page: row.round * 2 + rng.below(2) })
      }
    }
  }

  rows.sort_by(row => row.page)
  for row in rows {
    heard = Window { earliest: row.heard_at - row.doubt, latest: row.heard_at + row.doubt }
    survey.add([(mac, Sighting { socket: row.socket, round: row.round, page: row.page, heard })])

    // It has whatever company that device had.
    if survey.accompanied.has((row.mac, row.socket)) { survey.accompanied.add((mac, row.socket)) }
  }

  Tables { ..self, rows, survey }
}
