// These tests chart made-up offices, and compare each chart with the real wiring.
import random
import sim
import ./links { End }
import ./mac { Mac }
import ./office {
  Device, Jack, Office, Tables, awkward_office, office_with_round_trip, random_office,
}
import ./places { Location, Place }
import ./served
import ./shown { Ways }
import ./sightings { Aged, Seen, at, in_rounds, seen, survey_of, time_of }
import ./trails { Sighting }

// ## Nothing is false

fn jack_of(socket: Socket) -> Jack { Jack { box: socket.switch, port: socket.port } }

// The unlisted box that's plugged into this socket.
fn box_on(office: Office, socket: Socket) -> Size? {
  box = (try office.far_end(jack_of(socket))).box
  if box >= office.listed { box } else { none }
}

fn are_cabled(office: Office, a: Size, b: Size) -> Bool {
  office.cables.any(((x, y)) => (x.box, y.box) == (a, b) or (x.box, y.box) == (b, a))
}

fn is_at(office: Office, jack: Jack, place: Place) -> Bool {
  match place {
    :socket(socket) => jack == jack_of(socket)
    :unlisted(socket) => box_on(office, socket) == jack.box
    :switch(box) =>
      jack.box == box or (jack.box >= office.listed and are_cabled(office, box, jack.box))
  }
}

fn includes(office: Office, location: Location, jack: Jack) -> Bool {
  match location {
    :located(place) => is_at(office, jack, place)
    :possible(places) => places.any(place => is_at(office, jack, place))
  }
}

fn reaches(office: Office, end: End, box: Size) -> Bool {
  socket = end.socket() else return are_cabled(office, end.switch, box)
  office.far_end(jack_of(socket))?.box == box
}

// An unlisted box may go unnoticed on a cable, but one that's reported has to be there.
fn is_real(office: Office, link: Link) -> Bool {
  for box in office.listed..office.free_ports.size {
    if link.ends.all(end => reaches(office, end, box)) { return true }
  }

  [a, b] = link.ends else return false
  not link.has_unlisted and reaches(office, a, b.switch) and reaches(office, b, a.switch)
}

// An unlisted box can't be seen while only one of its devices is heard, since the tables are then
// just what they'd be with that device on the socket. So the model takes such a box away.
fn apparent(office: Office, survey: Survey, mac: Mac, jack: Jack) -> Jack {
  trails = survey.addresses[mac]
  own = trails.first_where(trail => box_on(office, trail.socket()) == jack.box) else return jack
  is_shared = survey.addresses.any(
    (other, theirs) => other != mac and theirs.any(trail => trail.socket() == own.socket())
  )
  if is_shared { jack } else { jack_of(own.socket()) }
}

fn allows(office: Office, survey: Survey, found: Placement, jack: Jack) -> Bool {
  includes(office, found.location, jack)
    or includes(office, found.location, apparent(office, survey, found.mac, jack))
}

// A laptop may be shown at an old place, but not at one that the tables show it to have left.
fn expect_true_place(office: Office, tables: Tables, device: Device, found: Placement) {
  left = shown.stays_left(tables, device)
  if not left.is_empty() { expect found.has_moved }
  if found.has_moved { expect device.stays.size > 1 }

  // After just one move, noticing it is enough to know which place is the old one.
  stays = if found.has_moved and device.stays.size == 2 {
    device.stays[1..]
  } else {
    device.stays[..]
  }

  expect stays.any(stay => not left.has(stay) and allows(office, tables.survey, found, stay.jack))

  if found.moved_from is some(place) {
    before = Placement { ..found, location: :located(place) }
    expect device.stays[..device.stays.size - 1].any(
      stay => allows(office, tables.survey, before, stay.jack)
    )
  }
}

fn expect_nothing_false(office: Office, tables: Tables, chart: Chart) {
  expect chart.contradiction is none
  expect chart.links.all(link => is_real(office, link))
  expect chart.unlisted.all(socket => box_on(office, socket) is not none)

  heard = office.devices.filter(device => tables.rows.any(row => row.mac == device.mac))
  expect chart.devices.size == heard.size
  for device in heard {
    found = chart.devices.first_where(each => each.mac == device.mac) else panic("it's left out")
    expect_true_place(office, tables, device, found)
  }
}

// The proofs suppose that a device stays behind a trail's socket from its first row to its last.
fn expect_unbroken_trails(office: Office, tables: Tables, device: Device) {
  for trail in evidence(tables.survey.addresses.get(device.mac) else return) {
    first = device.stay_at(heard_at(tables, device.mac, trail.first))
    last = device.stay_at(heard_at(tables, device.mac, trail.last))
    expect device.stays[first..=last].all(
      stay => office.port_for(trail.socket().switch, stay.jack) == trail.socket().port
    )
  }
}

// When the switch really heard what it gave for this sighting.
fn heard_at(tables: Tables, mac: Mac, sighting: Sighting) -> Duration {
  row = tables.rows.first_where(
    each => each.mac == mac and each.socket == sighting.socket and each.page == sighting.page
  ) else panic("no table gave it")
  expect row.round == sighting.round
  row.heard_at
}

// ## What the tables plainly show is found

fn expect_links_found(ways: Ways, chart: Chart) {
  for a, ports in ways.ports {
    for b, port in ports {
      if not ways.shows_link(a, b) { continue }
      link = chart.links.first_where(
        each => each.ends.has(End { switch: a, port }) and each.ends.any(end => end.switch == b)
      )
      expect link is not none
      if ways.shows_device_between(a, b) { expect link?.has_unlisted == true }
    }
  }
}

fn expect_device_found(office: Office, tables: Tables, ways: Ways, device: Device, chart: Chart) {
  row = shown.final_rows(tables, device).first_where(each => ways.shows_edge(each.socket))
    else return

  // A laptop may seem to have moved on again, if a switch that heard it doesn't know the way here.
  if not never_moves(office, row.mac) and not ways.all_lead_to(row.socket.switch) { return }

  location = chart.devices.first_where(found => found.mac == device.mac)?.location
  others = tables.rows.filter(other => other.socket == row.socket and other.mac != row.mac)
  if others.is_empty() { expect location == :located(:socket(row.socket)) }

  is_shared = never_moves(office, row.mac)
    and others.any(other => other.page == row.page and never_moves(office, other.mac))
  if is_shared {
    expect chart.unlisted.has(row.socket) and location == :located(:unlisted(row.socket))
  }
}

fn never_moves(office: Office, mac: Mac) -> Bool {
  office.devices.any(device => device.mac == mac and device.stays.size == 1)
}

// ## The tests

fn check_chart(office: Office, tables: Tables) {
  chart = draw(tables.survey)

  // Such a laptop leaves the same rows as one that stayed put, and NOTES.md assumes that it did.
  returned = office.devices.filter(device => shown.hides_round_trip(office, tables, device))
  if returned.any(device => not shown.shows_two_places(tables, device)) { return }

  for device in office.devices {
    if not returned.has(device) { expect_unbroken_trails(office, tables, device) }
  }

  expect_nothing_false(office, tables, chart)

  ways = shown.ways(office, tables)
  expect_links_found(ways, chart)
  for device in office.devices { expect_device_found(office, tables, ways, device, chart) }
}

fn check_busy_offices(seed: u32) {
  var rng = random.new(seed)
  for chance in [0.03, 0.2, 0.9] {
    office = random_office(edit rng, has_laptops: true)
    tables = office.read(edit rng, chance, has_ages: rng.chance(0.7), rounds: rng.between(1, 4))
    check_chart(office, tables)
  }
}

test "whatever ages out and whoever moves, the chart has what's shown and nothing false" (
  seed: u32,
) {
  check_busy_offices(seed)
}

// 59 and 2015 have a laptop whose stale entry looks current. 240 has a box that can't be seen.
// 1135516079 has a box whose devices seem to take turns.
test "offices that have been hard" { check_busy_offices(each(59, 240, 2015, 1135516079)) }

fn check_awkward_offices(seed: u32) {
  var rng = random.new(seed)
  for chance in [0.03, 0.2, 0.9] {
    office = awkward_office(edit rng)
    tables = office.read(edit rng, chance, has_ages: rng.chance(0.7), rounds: rng.between(1, 5))
    check_chart(office, tables)
  }
}

test "the chart is right where switches are offline or lack addresses, and laptops move again" (
  seed: u32,
) {
  check_awkward_offices(seed)
}

test "the chart is right when a laptop goes away and comes back" (seed: u32) {
  var rng = random.new(seed)
  for chance in [0.2, 0.5, 0.9] {
    office = office_with_round_trip(edit rng)
    check_chart(office, office.read(edit rng, chance, has_ages: true, rounds: 3))
  }
}

// Each end of a trail is a row that was given, and its window holds the time when that was heard.
fn expect_true_windows(tables: Tables) {
  for mac, trails in tables.survey.addresses {
    for sighting in trails.flat_map(trail => [trail.first, trail.last]) {
      expect sighting.heard.earliest <= heard_at(tables, mac, sighting) <= sighting.heard.latest
    }
  }
}

fn check_served_office(seed: u32) {
  sim.set_max_delay(0ms)
  var rng = random.new(seed)
  for chance in [0.1, 0.9] {
    office = awkward_office(edit rng)
    tables = served.read(office, edit rng, chance)
    expect tables.survey.switches == office.switches() and tables.survey.offline == office.offline
    expect_true_windows(tables)
    check_chart(office, tables)
  }
}

test "the chart is right when tables come in pages, slowly, and fail partway" (seed: u32) {
  check_served_office(seed)
}

test "the chart is right for a laptop that moves between two pages, and comes back" {
  check_served_office(3711101765)
}

test "the chart is right for a laptop that moves between two pages of the last round" {
  check_served_office(2658261522)
}

test "with full tables, every cable, box and device is found" (seed: u32) {
  var rng = random.new(seed)
  office = random_office(edit rng, has_laptops: false)
  tables = office.read(edit rng, 1.0, has_ages: true, rounds: 3)
  chart = draw(tables.survey)
  expect_nothing_false(office, tables, chart)

  expect chart.devices.size == office.devices.size
  expect chart.devices.all(device => device.location is :located(_))
  expect chart.links.sum(link => link.ends.size - 1) == office.listed - 1
  expect chart.links.all(link => link.sockets().size == link.ends.size)
  expect chart.unlisted.size + chart.links.count(link => link.has_unlisted)
    == office.free_ports.size - office.listed
}

test "wherever a device is heard, it can't change the cables that the switches' addresses show" (
  seed: u32,
) {
  var rng = random.new(seed)
  office = random_office(edit rng, has_laptops: false)
  var survey = office.read(edit rng, 1.0, has_ages: true, rounds: 3).survey
  before = draw(survey)
  for switch in 0..office.listed {
    socket = at(switch, u32(rng.between(1, office.free_ports[switch])))
    for round in rng.below(4)..3 {
      time = time_of(round) - 1s * rng.below(30)
      survey.add([(Mac { bits: 0x2000 }, seen(socket, round, time, doubt: 0s))])
    }
  }

  chart = draw(survey)
  expect chart.contradiction is none
  expect chart.links.map(link => link.ends) == before.links.map(link => link.ends)
}

test "if a switch is moved during the visit, no cable is drawn and no device located" {
  rows = in_rounds([[(2, 0, 7, 0s), (9, 0, 3, 0s)], [(2, 0, 6, 0s)]], doubt: 0s)
  chart = draw(survey_of(rows))
  expect chart.contradiction == Contradiction { a: 0, b: 1 } and chart.links.is_empty()
  expect chart.devices is [only] and only.location is :possible(_)
}

test "a router that a switch heard on two sockets is no evidence for a cable" {
  // It's moved from socket 1 of switch 0 to switch 1, whose table isn't read again.
  first: List<Aged> = [(2, 0, 7, 0s), (1, 1, 8, 0s), (9, 0, 1, 0s), (9, 1, 8, 0s)]
  var survey = survey_of(in_rounds([first, [(9, 0, 7, 0s)]], doubt: 0s))
  survey.router = Mac { bits: 9 }
  expect draw(survey).links is [cable] and not cable.has_unlisted
}

test "a laptop that's on another switch for one round doesn't make its own socket a cable" {
  chart =
    draw(survey_of(in_rounds([[(9, 0, 3, 0s), (1, 1, 8, 0s)], [(9, 1, 2, 0s)], [(9, 0, 3, 0s)]])))
  expect chart.links is [cable] and cable.sockets() == [at(1, 8)]
}

test "a socket that's borrowed for one round has no unlisted switch" {
  chart =
    draw(survey_of(in_rounds([[(9, 0, 3, 0s), (2, 0, 7, 0s)], [(10, 0, 3, 0s)], [(9, 0, 3, 0s)]])))
  expect chart.unlisted.is_empty()
}

test "a phone that roams to another switch and back between rounds costs no cable" {
  steady: List<Aged> = [(2, 0, 7, 0s), (1, 1, 8, 0s), (9, 0, 3, 0s)]
  chart = draw(survey_of(in_rounds([steady, steady + [(9, 1, 2, 15s)]])))
  expect chart.contradiction is none and chart.links.size == 1
  expect chart.devices is [phone] and phone.has_moved
  expect chart.devices[0].location == :located(:socket(at(0, 3)))
}

test "a device doesn't move back to its stale row when its fresh one is missed" {
  var first: List<Aged> = [(2, 0, 7, 0s), (9, 0, 4, 0s)]
  if each(true, false) { first.push((9, 0, 3, 200s)) }
  device = draw(survey_of(in_rounds([first, [(9, 0, 3, 230s)]]))).devices[0]
  expect not device.has_moved
  expect device.location == :possible([:socket(at(0, 4)), :socket(at(0, 3))])
}

test "whichever of its rows are missed, an address on two VLANs may be where it was last heard" (
  seed: u32,
) {
  var rng = random.new(seed)

  // Each socket either keeps hearing it, or last did so before the visit.
  ages = [0, 1].map(_ => 1s * rng.below(25))
  is_stale = [0, 1].map(_ => rng.chance(0.5))
  var rounds = List<List<Aged>>(), heard = List<(Duration, u32)>()
  for round in 0..3 {
    var rows: List<Aged> = [(2, 0, 7, 0s)]
    for port in 0..2 {
      if rng.chance(0.3) { continue }
      age = ages[port] + if is_stale[port] { time_of(round) } else { 0s }
      rows.push((9, 0, u32(port), age))
      heard.push((time_of(round) - age, u32(port)))
    }

    rounds.push(rows)
  }

  (latest, _) = heard.max() else return
  device = draw(survey_of(in_rounds(rounds))).devices[0]
  if device.location is :located(:socket(socket)) {
    // An age is only good to a second.
    expect heard.any(((time, port)) => port == socket.port and time >= latest - 1s)
  } else {
    expect device.location is :possible([:socket(_), :socket(_)])
  }

  // Once a table has listed both, a missing row doesn't make it a move.
  if rounds.any(rows => rows.size == 3) { expect not device.has_moved }
}

// ## An address in several places at once

fn check_several_places(office: Office, tables: Tables, count: Size, edit rng: random.Rng) {
  if office.devices.size <= count { return }
  devices = office.devices.last_items(count)
  mac = Mac { bits: 0x2000 }
  given = tables.merged(devices, mac, edit rng)
  twice = given.rows.filter(row => shown.is_listed_twice(given.rows, row))
  if twice.is_empty() { return }

  found =
    draw(given.survey).devices.first_where(each => each.mac == mac) else panic("it's left out")
  expect found.location is :possible(_) and not found.has_moved and found.moved_from is none
  for device in devices {
    if twice.any(row => row.mac == device.mac) {
      expect allows(office, given.survey, found, device.stays[0].jack)
    }
  }
}

test "an address that any switch lists twice may be in both places, and hasn't moved" (seed: u32) {
  var rng = random.new(seed)
  for chance in [0.03, 0.2, 0.9] {
    office = random_office(edit rng, has_laptops: false)
    tables = office.read(edit rng, chance, has_ages: rng.chance(0.8), rounds: rng.between(1, 4))
    check_several_places(office, tables, 2, edit rng)
  }
}

test "an address in three places hasn't moved, while the tables go on listing them all" (
  seed: u32,
) {
  var rng = random.new(seed)
  office = random_office(edit rng, has_laptops: false)
  tables = office.read(edit rng, 1.0, has_ages: true, rounds: rng.between(1, 4))
  check_several_places(office, tables, 3, edit rng)
}

test "an address on two pages hasn't moved, if only the row that was heard earlier is listed again" {
  var rows = in_rounds([[(2, 0, 7, 0s), (1, 1, 8, 0s), (9, 0, 2, 0s), (9, 1, 3, 100s)]])
  for round in 0..2 {
    rows.push((9, Sighting { ..seen(at(0, 7), round, -100s), page: round + 1 }))
  }

  device = draw(survey_of(rows)).devices[0]
  expect not device.has_moved
    and device.location is :possible(places)
    and places.has(:socket(at(0, 2)))
    and places.has(:socket(at(1, 3)))
}

// ## Devices that take turns on sockets

// In each round, each of five devices is on any of three sockets of the only switch, or is silent.
// Some rounds fail partway, and so lack rows.
fn random_turns(edit rng: random.Rng) -> List<Seen> {
  var rows = List<Seen>(), failed_rounds = 0, ports = List.filled(5, u32(0))
  for round in 0..rng.between(1, 5) {
    for device, edit port in ports {
      if round == 0 or rng.chance(0.2) { port = u32(rng.below(3)) }
      if rng.chance(0.4) { continue }
      page = round * 2 + device / 3
      rows.push((10 + device, Sighting { ..seen(at(0, port), round), page, failed_rounds }))
    }

    failed_rounds = if rng.chance(0.3) { failed_rounds + 1 } else { 0 }
  }

  rows
}

test "a device is on a socket's unlisted switch just if a round listed it there with another" (
  seed: u32,
) {
  var rng = random.new(seed)
  rows = random_turns(edit rng)
  chart = draw(survey_of(rows, ["A"]))
  for device in chart.devices {
    own = rows.filter(((bits, _)) => bits == device.mac.bits).map(((_, sighting)) => sighting)
    shared = own
      .filter(
        a => rows.any(
          ((bits, b)) => bits != device.mac.bits and (a.socket, a.round) == (b.socket, b.round)
        )
      )
      .map(sighting => sighting.socket)
    if device.moved_from is some(:unlisted(left)) { expect shared.has(left) }

    socket = own[own.size - 1].socket
    if chart.unlisted.has(socket) and shared.has(socket) {
      expect device.location == :located(:unlisted(socket))
    } else if rows.any(((bits, other)) => bits != device.mac.bits and other.socket == socket) {
      expect device.location == :possible([:socket(socket), :unlisted(socket)])
    } else {
      expect device.location == :located(:socket(socket))
    }
  }
}
