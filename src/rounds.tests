import json
import random
import sim
import web
import ./chart { Chart, draw }
import ./mac { Mac }
import ./office { Office, Row, awkward_office, office_with_round_trip }
import ./places { Location, Place, Placement }
import ./router { Router }
import ./survey { Label }
import ./trails { Port, Window }

const one_switch = `{"items": [{"id": "a", "name": "Core", "macs": ["02:00:00:00:00:01"]}]}`

fn fake_api() -> web.Client { web.Client { site: web.site("https://office.example") } }

fn replying(bodies: [Str]) -> web.FakeHttp {
  web.FakeHttp { replies: bodies.map(body => web.reply(200, body)) }
}

// Reads the list of switches, and then their tables.
fn read(edit http: web.FakeHttp, rounds: Size) -> (Survey, List<Reading>) {
  controller = Controller { api: fake_api() }
  with Http = edit http {
    var survey = controller.switches()
    readings =
      read_tables(controller, edit survey, Plan { rounds, pause: 30s, ageing: 5m }, _ => {})
    (survey, readings)
  }
}

test "every page is read, and an age becomes a time" {
  sim.set_max_delay(0ms)
  var http = replying([
    one_switch,
    `{"items": [{"mac": "00:00:00:00:00:0a", "port": 3, "age": 20}], "next": "b&c"}`,
    `{"items": [], "next": "d"}`,
    `{"items": [{"mac": "00:00:00:00:00:0b", "port": 4}], "next": null}`,
  ])
  (survey, readings) = read(edit http, 1)
  expect http.sent[2].url == "https://office.example/switches/a/addresses?cursor=b%26c"
  expect readings == [Reading { pages: 3, entries: 2, complete_rounds: 1 }]
  expect survey.addresses[Mac { bits: 10 }][0].last.heard == Window { earliest: -21s, latest: -20s }
  expect survey.addresses[Mac { bits: 11 }][0].last.heard == Window { earliest: -5m, latest: 0s }
}

test "a table that fails partway keeps its first pages, and is read again in the next round" {
  var http = replying([
    one_switch,
    `{"items": [{"mac": "00:00:00:00:00:0a", "port": 3}], "next": "b"}`,
    each(`{"items": {"mac": "00:00:00:00:00:0b", "port": 4}}`, `{"items": null}`, `{}`, "[]"),
    `{"items": []}`,
  ])
  (survey, readings) = read(edit http, 2)
  expect survey.addresses.keys() == [Mac { bits: 10 }]
  expect readings[0].complete_rounds == 1 and readings[0].problem is not none
}

test "a trail is broken by a whole table that lacks the address, and not by one that fails" {
  (listed, lacking, failing) =
    (`{"items": [{"mac": "00:00:00:00:00:0a", "port": 3}]}`, `{"items": []}`, "")
  (second, third, count) = each((failing, failing, 1), (lacking, failing, 2), (failing, lacking, 2))
  var http = replying([one_switch, listed, second, third, listed])
  expect read(edit http, 4).0.addresses[Mac { bits: 10 }].size == count
}

test "a row that's skipped in every round doesn't hide that a laptop was away" {
  listed = `{"items": [{"mac": "00:00:00:00:00:0a", "port": 3}, {"mac": "", "port": 4}]}`
  var http = replying([one_switch, listed, `{"items": [{"mac": "", "port": 4}]}`, listed])
  expect read(edit http, 3).0.addresses[Mac { bits: 10 }].size == 2
}

test "pages that go round in a circle are given up on" {
  circle = `{"items": [], "next": "b"}`
  var http = replying([one_switch, circle, circle])
  expect read(edit http, 1).1[0].problem == "its pages go round in a circle"
}

test "a list may have 10,000 pages, but one that goes on is given up on" {
  (count, complete_rounds) = each((10_000, 1), (10_001, 0))
  pages = List.filled_by(count - 1, page => "\{\"items\": [], \"next\": \"{page}\"\}")
  var bodies: List<Str> = [one_switch]
  for page in pages { bodies.push(page) }
  bodies.push(`{"items": []}`)
  var http = replying(bodies)
  reading = read(edit http, 1).1[0]
  expect reading.pages == 10_000 and reading.complete_rounds == complete_rounds
}

test "a switch's own address and group addresses aren't devices" {
  var http = replying([
    one_switch,
    `{"items": [{"mac": "02:00:00:00:00:01", "port": 0}, {"mac": "01:00:5e:00:00:01", "port": 2}]}`,
  ])
  expect read(edit http, 1).0.addresses.is_empty()
}

test "a switch that's listed twice is read once, and an offline one not at all" {
  var http = replying([
    `{"items": [{"id": "a"}], "next": "2"}`,
    `{"items": [{"id": "a"}, {"id": "b", "online": false}]}`,
    `{"items": []}`,
  ])
  (survey, _) = read(edit http, 1)
  expect survey.switches.map(switch => switch.name) == ["a"] and survey.offline.size == 1
  expect http.sent.size == 3
}

test "an address that two switches share doesn't put both behind the socket that heard it" {
  var http = replying([
    `{"items": [{"id": "a"}, {"id": "b", "macs": ["00005e000101"]}, {"id": "c", "macs": ["00005e000101"]}]}`,
    `{"items": [{"mac": "00005e000101", "port": 5}]}`,
    `{"items": []}`,
    `{"items": []}`,
  ])
  chart = draw(read(edit http, 1).0)
  expect chart.links.is_empty() and chart.leads.all(sockets => sockets.is_empty())
}

test "an address that only offline switches share is a device's, so it shows a socket to be shared" {
  listings =
    ["b", "c"].map(id => "\{\"id\": \"{id}\", \"online\": false, \"macs\": [\"00005e000101\"]\}")
  var http = replying([
    `{"items": [{"id": "a"}, ` + listings.join(", ") + `]}`,
    `{"items": [{"mac": "00005e000101", "port": 5}, {"mac": "00000000000a", "port": 5}]}`,
  ])
  expect draw(read(edit http, 1).0).unlisted == [Socket { switch: 0, port: 5 }]
}

test "a lease with no name doesn't erase an earlier one's" {
  var survey = Survey { switches: [] }
  with Http = replying([
    `{"mac": "00:00:00:00:00:01", "name": "gateway"}`,
    `{"items": [{"mac": "00-00-00-00-00-0A", "name": "till", "ip": "10.0.0.5"}], "next": "2"}`,
    `{"items": [{"mac": "00:00:00:00:00:0a", "name": "*", "ip": "10.0.0.6"}]}`,
  ]) {
    Router { api: fake_api() }.add_names(edit survey)
  }

  expect survey.router == Mac { bits: 1 }
  expect survey.labels[Mac { bits: 10 }] == Label { name: "till", ip: "10.0.0.6" }
}

// ## Odd rows among good ones

// `port` is the socket that the row names, unless it's to be passed over.
data OddRow { json: Text, is_passed_over: Bool, port: Port? }

// Every switch is given this address, so it's shared if there are several.
const virtual_mac = "00:00:5e:00:01:01"

fn pick(edit rng: random.Rng, choices: [Text]) -> Text { choices[rng.below(choices.size)] }

fn random_odd_row(edit rng: random.Rng, office: Office, box: Size) -> OddRow {
  port = u32(rng.below(office.free_ports[box]))
  bad_port =
    pick(edit rng, [`, "port": "CPU"`, `, "port": -1`, `, "port": 1.5`, `, "port": null`, ""])
  bad_age = pick(edit rng, ["-1", `"static"`, "0.5", "4294967296"])
  device = "\"mac\": \"{office.devices[0].mac}\""
  match rng.below(5) {
    0 => {
      own = office.switches()[box].macs.map(mac => "{mac}")
      mac = pick(edit rng, own + [virtual_mac, "ff:ff:ff:ff:ff:ff", "0180.C200.0000"])
      rest =
        pick(edit rng, [bad_port, ", \"port\": {port}", ", \"port\": {port}, \"age\": {bad_age}"])
      OddRow { json: "\{\"mac\": \"{mac}\"{rest}\}", is_passed_over: true, port: none }
    }
    1 => {
      mac = pick(edit rng, [
        `"mac": "", `,
        `"mac": "01:80:c2", `,
        `"mac": 7, `,
        `"mac": null, `,
        "",
      ])
      OddRow { json: "\{{mac}\"port\": {port}\}", is_passed_over: false, port }
    }
    2 => OddRow {
      json: "\{{device}, \"age\": {bad_age}, \"port\": {port}\}",
      is_passed_over: false,
      port,
    }
    3 => OddRow { json: "\{{device}{bad_port}\}", is_passed_over: false, port: none }
    else => OddRow {
      json: pick(edit rng, ["null", "7", `"row"`, "[]", `{}`]),
      is_passed_over: false,
      port: none,
    }
  }
}

fn page_of(items: [Text], next: Str?) -> Text {
  "\{\"items\": [{items.join(",")}], \"next\": {json.encode(next)}\}"
}

// One switch's table in one round.
data Table { round: Size, box: Size, pages: List<List<Text>> }

fn tables_of(office: Office, rows: [Row], rounds: Size) -> List<Table> {
  var tables = List<Table>()
  for round in 0..rounds {
    for box in 0..office.listed {
      items = rows.filter(row => row.round == round and row.socket.switch == box).map(row => {
        age = (30s * round + 1s * box - row.heard_at).seconds()
        "\{\"mac\": \"{row.mac}\", \"port\": {row.socket.port}, \"age\": {age}\}"
      })

      half = items.size / 2
      tables.push(Table { round, box, pages: [copy items[..half], copy items[half..]] })
    }
  }

  tables
}

fn read_office(office: Office, tables: [Table], rounds: Size) -> (Survey, List<Reading>) {
  listings = office.switches().map(switch => {
    macs = switch.macs.map(mac => "{mac}") + [virtual_mac]
    json.object().put("id", switch.id).texts("macs", macs).finish()
  })

  bodies = [page_of(listings, none)]
    + tables.flat_map(table => [page_of(table.pages[0], "2"), page_of(table.pages[1], none)])
  var http = web.FakeHttp { replies: bodies.map(body => web.reply(200, body)) }
  read(edit http, rounds)
}

fn places_in(location: Location) -> Set<Place> {
  match location {
    :located(place) => Set.of([place])
    :possible(places) => Set.of(places)
  }
}

// Wherever a device was on one of these sockets, it may now be on an unlisted switch there too.
fn expect_in_doubt(plain: Placement, odd: Placement, doubted: Set<Socket>) {
  var places = places_in(plain.location)
  for socket in doubted {
    if places.has(:socket(socket)) { places.add(:unlisted(socket)) }
  }

  expect odd.mac == plain.mac and places_in(odd.location) == places
  expect (odd.location is :located(_)) == (plain.location is :located(_) and places.size == 1)

  left_doubted = plain.moved_from is some(:socket(socket)) and doubted.has(socket)
  expect odd.has_moved == plain.has_moved
  expect odd.moved_from == if left_doubted { none } else { plain.moved_from }
}

test "odd rows change nothing, but to put their sockets and their rounds in doubt" (seed: u32) {
  sim.set_max_delay(0ms)
  var rng = random.new(seed)
  office = if rng.chance(0.5) { awkward_office(edit rng) } else { office_with_round_trip(edit rng) }
  var tables = tables_of(office, office.read(edit rng, 0.5, has_ages: true, rounds: 3).rows, 3)
  (plain, _) = read_office(office, tables, 3)

  var doubted = Set<Socket>(), spoiled = Set<(Int, Int)>()
  for edit table in tables {
    for edit page in table.pages {
      while rng.chance(0.3) {
        odd = random_odd_row(edit rng, office, table.box)
        page.insert(rng.below(page.size + 1), odd.json)
        if not odd.is_passed_over { spoiled.add((table.box, table.round)) }
        if odd.port is some(port) { doubted.add(Socket { switch: table.box, port }) }
      }
    }
  }

  (survey, readings) = read_office(office, tables, 3)
  expect survey.addresses == plain.addresses
  for box, reading in readings {
    count = spoiled.count(((each, _)) => each == box)
    expect reading.complete_rounds == 3 - count and (reading.problem is none) == (count == 0)
  }

  (before, after) = (draw(plain), draw(survey))
  expect Chart { ..after, devices: [] } == Chart { ..before, devices: [] }
  expect after.devices.size == before.devices.size
  for at, device in after.devices { expect_in_doubt(before.devices[at], device, doubted) }
}
