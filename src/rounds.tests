import sim
import web
import ./chart { draw }
import ./mac { Mac }
import ./router { Router }
import ./survey { Label }
import ./trails { Window }

const one_switch = `{"items": [{"id": "a", "name": "Core", "macs": ["02:00:00:00:00:01"]}]}`

fn fake_api() -> web.Client { web.Client { site: web.site("https://office.example") } }

fn replying(bodies: [Str]) -> web.FakeHttp {
  web.FakeHttp { replies: bodies.map(body => web.reply(200, body)) }
}

// Reads the list of switches, and then their tables.
fn read(edit http: web.FakeHttp, rounds: Size) -> (Survey, List<Reading>) {
  controller = Controller { api: fake_api() }
  with Http = edit http {
    var survey = controller.switches()
    readings =
      read_tables(controller, edit survey, Plan { rounds, pause: 30s, ageing: 5m }, _ => {})
    (survey, readings)
  }
}

test "every page is read, and an age becomes a time" {
  sim.set_max_delay(0ms)
  var http = replying([
    one_switch,
    `{"items": [{"mac": "00:00:00:00:00:0a", "port": 3, "age": 20}], "next": "b&c"}`,
    `{"items": [], "next": "d"}`,
    `{"items": [{"mac": "00:00:00:00:00:0b", "port": 4}], "next": null}`,
  ])
  (survey, readings) = read(edit http, 1)
  expect http.sent[2].url == "https://office.example/switches/a/addresses?cursor=b%26c"
  expect readings == [Reading { pages: 3, entries: 2, complete_rounds: 1 }]
  expect survey.addresses[Mac { bits: 10 }][0].last.heard == Window { earliest: -21s, latest: -20s }
  expect survey.addresses[Mac { bits: 11 }][0].last.heard == Window { earliest: -5m, latest: 0s }
}

test "a table that fails partway keeps its first pages, and is read again in the next round" {
  var http = replying([
    one_switch,
    `{"items": [{"mac": "00:00:00:00:00:0a", "port": 3}], "next": "b"}`,
    `{"items": [{"mac": "nonsense", "port": 4}]}`,
    `{"items": []}`,
  ])
  (survey, readings) = read(edit http, 2)
  expect survey.addresses.keys() == [Mac { bits: 10 }]
  expect readings[0].complete_rounds == 1 and readings[0].problem is not none
}

test "a trail is broken by a whole table that lacks the address, and not by one that fails" {
  (listed, lacking, failing) =
    (`{"items": [{"mac": "00:00:00:00:00:0a", "port": 3}]}`, `{"items": []}`, "")
  (second, third, count) = each((failing, failing, 1), (lacking, failing, 2), (failing, lacking, 2))
  var http = replying([one_switch, listed, second, third, listed])
  expect read(edit http, 4).0.addresses[Mac { bits: 10 }].size == count
}

test "pages that go round in a circle are given up on" {
  circle = `{"items": [], "next": "b"}`
  var http = replying([one_switch, circle, circle])
  expect read(edit http, 1).1[0].problem == "its pages go round in a circle"
}

test "a list may have 10,000 pages, but one that goes on is given up on" {
  (count, complete_rounds) = each((10_000, 1), (10_001, 0))
  pages = List.filled_by(count - 1, page => "\{\"items\": [], \"next\": \"{page}\"\}")
  var bodies: List<Str> = [one_switch]
  for page in pages { bodies.push(page) }
  bodies.push(`{"items": []}`)
  var http = replying(bodies)
  reading = read(edit http, 1).1[0]
  expect reading.pages == 10_000 and reading.complete_rounds == complete_rounds
}

test "a switch's own address and group addresses aren't devices" {
  var http = replying([
    one_switch,
    `{"items": [{"mac": "02:00:00:00:00:01", "port": 0}, {"mac": "01:00:5e:00:00:01", "port": 2}]}`,
  ])
  expect read(edit http, 1).0.addresses.is_empty()
}

test "a switch that's listed twice is read once, and an offline one not at all" {
  var http = replying([
    `{"items": [{"id": "a"}], "next": "2"}`,
    `{"items": [{"id": "a"}, {"id": "b", "online": false}]}`,
    `{"items": []}`,
  ])
  (survey, _) = read(edit http, 1)
  expect survey.switches.map(switch => switch.name) == ["a"] and survey.offline.size == 1
  expect http.sent.size == 3
}

test "an address that two switches share doesn't put both behind the socket that heard it" {
  var http = replying([
    `{"items": [{"id": "a"}, {"id": "b", "macs": ["00005e000101"]}, {"id": "c", "macs": ["00005e000101"]}]}`,
    `{"items": [{"mac": "00005e000101", "port": 5}]}`,
    `{"items": []}`,
    `{"items": []}`,
  ])
  chart = draw(read(edit http, 1).0)
  expect chart.links.is_empty() and chart.leads.all(sockets => sockets.is_empty())
}

test "an address that only offline switches share is a device's, so it shows a socket to be shared" {
  listings =
    ["b", "c"].map(id => "\{\"id\": \"{id}\", \"online\": false, \"macs\": [\"00005e000101\"]\}")
  var http = replying([
    `{"items": [{"id": "a"}, ` + listings.join(", ") + `]}`,
    `{"items": [{"mac": "00005e000101", "port": 5}, {"mac": "00000000000a", "port": 5}]}`,
  ])
  expect draw(read(edit http, 1).0).unlisted == [Socket { switch: 0, port: 5 }]
}

test "a lease with no name doesn't erase an earlier one's" {
  var survey = Survey { switches: [] }
  with Http = replying([
    `{"mac": "00:00:00:00:00:01", "name": "gateway"}`,
    `{"items": [{"mac": "00-00-00-00-00-0A", "name": "till", "ip": "10.0.0.5"}], "next": "2"}`,
    `{"items": [{"mac": "00:00:00:00:00:0a", "name": "*", "ip": "10.0.0.6"}]}`,
  ]) {
    Router { api: fake_api() }.add_names(edit survey)
  }

  expect survey.router == Mac { bits: 1 }
  expect survey.labels[Mac { bits: 10 }] == Label { name: "till", ip: "10.0.0.6" }
}
