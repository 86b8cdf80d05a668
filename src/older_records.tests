// Records as each earlier release saved them, oldest first, and tests that they still open.
import json
import server/scenarios { Peers, write_file }
import ./hosts {
  Host, core, gateway, lobby, mobile, nas, pc, spare_mac, switch_mac, tablet, two_switches,
}
import ./other_offices { another_office }
import ./scripted { Listed, Script, Scripted, expect_stop, in_office, visit_with }
import ./visit { Visit }

with scenarios
with Peers = Scripted()

// ## The records

const first_record = `{"at": "2027-01-08T09:00:00Z", `
  + `"switches": [{"id": "Core", "name": "Core", "is_online": true}], "cables": [], "unlisted": [], `
  + `"devices": [{"mac": "02:00:00:00:00:02", "name": "nas", `
  + `"spots": [{"switch": "Core", "port": 2}], "text": "Core socket 2"}]}`

// The shop of main.tests, with just the fields that the first release had.
pub const first_shop_record = `{"at": "2027-03-01T00:00:00Z", "switches": [`
  + `{"id": "core", "name": "Core", "is_online": true}, `
  + `{"id": "sales", "name": "Sales", "is_online": true}], `
  + `"cables": [{"spots": [{"switch": "core", "port": 5}, {"switch": "sales", "port": 8}], `
  + `"text": "between Core socket 5 and Sales socket 8"}], `
  + `"unlisted": [{"spots": [{"switch": "sales", "port": 3}], "text": "on Sales socket 3"}], `
  + `"devices": [{"mac": "02:00:00:00:00:01", "name": "gateway", `
  + `"spots": [{"switch": "core", "port": 1}], "text": "Core socket 1"}, `
  + `{"mac": "02:00:00:00:00:02", "name": "nas", `
  + `"spots": [{"switch": "core", "port": 2}], "text": "Core socket 2"}, `
  + `{"mac": "02:00:00:00:00:12", "name": "till", `
  + `"spots": [{"switch": "sales", "port": 3}], "text": "the unlisted switch on Sales socket 3"}, `
  + `{"mac": "02:00:00:00:00:13", `
  + `"spots": [{"switch": "sales", "port": 3}], "text": "the unlisted switch on Sales socket 3"}, `
  + `{"mac": "02:00:00:00:00:14", "name": "laptop", `
  + `"spots": [{"switch": "sales", "port": 4}], "text": "Sales socket 4"}, `
  + `{"mac": "02:00:00:00:00:15", "name": "printer", `
  + `"spots": [{"switch": "core", "port": 5}, {"switch": "sales", "port": 8}, {"switch": "sales"}], `
  + `"text": "perhaps an unlisted switch between Core socket 5 and Sales socket 8 or somewhere on Sales"}]}`

fn second_record() -> Text {
  first_record.replace(`"nas", `, `"nas", "is_nameless": false, `).trim_suffix(`}`)
    + `, "switch_macs": ["02:00:00:01:00:00"]}`
}

pub const record_before_boxes = `{"at": "2027-01-08T09:00:00Z", `
  + `"switches": [{"id": "Core", "name": "Core", "is_online": true}], "cables": [], `
  + `"unlisted": [{"spots": [{"switch": "Core", "port": 4}], "text": "on Core socket 4"}], `
  + `"devices": [{"mac": "02:00:00:00:00:03", "name": "pc", "is_nameless": false, `
  + `"spots": [{"switch": "Core", "port": 4}], "text": "the unlisted switch on Core socket 4"}, `
  + `{"mac": "02:00:00:00:00:21", "is_nameless": true, `
  + `"spots": [{"switch": "Core", "port": 4}], "text": "the unlisted switch on Core socket 4"}], `
  + `"switch_macs": ["02:00:00:01:00:00"], "other_macs": ["02:00:00:01:00:01"]}`

fn device_before_keeping(host: Host) -> Text {
  is_on_wifi = host.port == 7
  text = "{if is_on_wifi { "Lobby AP on " } else { "" }}Core socket {host.port}"
  "\{\"mac\": \"{host.mac}\", \"name\": \"{host.name else "?"}\", \"is_nameless\": false, "
    + "\"spots\": [\{\"switch\": \"Core\", \"port\": {host.port}\}], \"text\": \"{text}\", "
    + "\"is_on_wifi\": {is_on_wifi}\}"
}

fn record_before_keeping(unlisted: Str, hosts: [Host]) -> Text {
  `{"at": "2027-01-02T09:00:00Z", "switches": [{"id": "Core", "name": "Core", "is_online": true}], `
    + "\"cables\": [], \"unlisted\": [{unlisted}], "
    + "\"devices\": [{hosts.map(host => device_before_keeping(host)).join(", ")}], "
    + `"switch_macs": ["02:00:00:01:00:00"], "other_macs": []}`
}

pub fn record_with_wifi() -> Text {
  record_before_keeping(
    `{"spots": [{"switch": "Core", "port": 7}], "text": "on Core socket 7", "is_named": true}`,
    [gateway, nas, pc, tablet, mobile],
  )
}

// pc is perhaps on Sales, and nas is kept.
pub const record_before_addresses = `{"at": "2027-01-03T09:00:00Z", "switches": [`
  + `{"id": "1", "name": "Core", "is_online": true}, {"id": "2", "name": "Sales", "is_online": true}], `
  + `"cables": [{"spots": [{"switch": "1", "port": 5}, {"switch": "2", "port": 8}], `
  + `"text": "between Core socket 5 and Sales socket 8", "is_named": false}], "unlisted": [], `
  + `"devices": [{"mac": "02:00:00:00:00:01", "name": "gateway", "is_nameless": false, `
  + `"spots": [{"switch": "1", "port": 1}], "text": "Core socket 1", "is_on_wifi": false}, `
  + `{"mac": "02:00:00:00:00:03", "name": "pc", "is_nameless": false, `
  + `"spots": [{"switch": "1", "port": 5}, {"switch": "2", "port": 8}, {"switch": "2"}], `
  + `"text": "perhaps an unlisted switch between Core socket 5 and Sales socket 8 or somewhere on Sales", `
  + `"is_on_wifi": false}], "switch_macs": ["02:00:00:01:00:00", "02:00:00:01:00:01"], `
  + `"other_macs": [], "kept": [{"device": {"mac": "02:00:00:00:00:02", "name": "nas", `
  + `"is_nameless": false, "spots": [{"switch": "1", "port": 2}], "text": "Core socket 2", `
  + `"is_on_wifi": false}, "heard_at": "2027-01-02T09:00:00.000Z", "switches_read": ["1", "2"]}]}`

// The switches have swapped ids since the 2nd, when pc was last heard and nas last located. This is
// byte for byte what's saved today.
pub const record_with_rosters = `{"at":"2027-01-03T09:00:00.000Z",`
  + `"switches":[{"id":"2","name":"Core","is_online":true,"macs":["02:00:00:01:00:00"],`
  + `"is_nameless":false},{"id":"1","name":"Sales","is_online":true,`
  + `"macs":["02:00:00:01:00:01"],"is_nameless":false}],"cables":[{"spots":[{"switch":"2",`
  + `"port":5},{"switch":"1","port":8}],"text":"between Core socket 5 and Sales socket 8",`
  + `"is_named":false}],"unlisted":[],"devices":[{"mac":"02:00:00:00:00:01","name":"gateway",`
  + `"is_nameless":false,"spots":[{"switch":"2","port":1}],"text":"Core socket 1",`
  + `"is_on_wifi":false,"is_located":true},{"mac":"02:00:00:00:00:02","name":"nas",`
  + `"is_nameless":false,"spots":[{"switch":"2","port":5},{"switch":"1","port":8},`
  + `{"switch":"1"}],`
  + `"text":"perhaps an unlisted switch between Core socket 5 and Sales socket 8 or somewhere on Sales",`
  + `"is_on_wifi":false,"is_located":false}],"switch_macs":["02:00:00:01:00:00",`
  + `"02:00:00:01:00:01"],"other_macs":[],"kept":[{"device":{"mac":"02:00:00:00:00:03",`
  + `"name":"pc","is_nameless":false,"spots":[{"switch":"1","port":2}],`
  + `"text":"Core socket 2","is_on_wifi":false,"is_located":true},`
  + `"heard_at":"2027-01-02T09:00:00.000Z","switches_read":["1","2"]}],`
  + `"last_located":[{"device":{"mac":"02:00:00:00:00:02","name":"nas","is_nameless":false,`
  + `"spots":[{"switch":"2","port":3}],"text":"Sales socket 3","is_on_wifi":false,`
  + `"is_located":true},"heard_at":"2027-01-02T09:00:00.000Z","switches_read":["1","2"]}],`
  + `"rosters":[{"at":"2027-01-02T09:00:00.000Z","switches":[{"id":"1","name":"Core",`
  + `"is_online":true,"macs":["02:00:00:01:00:00"],"is_nameless":false},{"id":"2",`
  + `"name":"Sales","is_online":true,"macs":["02:00:00:01:00:01"],"is_nameless":false}],`
  + `"ids":{"1":"2","2":"1"}}]}`

// ## Opening them

test "a record from the first release opens" {
  expect_stop([("last-visit.json", first_record)], "", "CONTROLLER_URL")
}

test "a record from the second release opens, and only the one that's named is opened" {
  files: [(Literal, Text)] = [("acme.json", second_record()), ("last-visit.json", `{`)]
  expect_stop(files, "--visit acme.json", "CONTROLLER_URL")
}

test "a record that's cut short is damaged, even with --save always" {
  expect_stop(
    [("last-visit.json", first_record.cut_text(`: [], "devices"`).0)],
    "--save always",
    "damaged",
  )
}

test "a record with a port that isn't a number is damaged" {
  expect_stop(
    [("last-visit.json", second_record().replace(`"port": 2`, `"port": "CPU"`))],
    "",
    "damaged",
  )
}

// The first release recorded no switch addresses, and the second none of an offline switch.
test "an older record still opens, and is told from another office's" {
  (record, switch, is_same) = each(
    (first_record, Listed { id: "Core", macs: [spare_mac] }, true),
    (first_record, Listed { id: "Sales", macs: [switch_mac(core)] }, false),
    (second_record(), Listed { id: "Core", macs: [spare_mac] }, false),
    (second_record(), Listed { id: "Sales", macs: [switch_mac(core)] }, true),
  )

  in_office(() => {
    write_file("last-visit.json", record)
    run = visit_with(Script { ..two_switches(), switches: [switch] })
    expect run.report.contains("Changes since 2027-01-08\n") and run.kept_record == not is_same
    expect run.warnings.has(another_office) == not is_same
  })
}

test "a record from before devices were kept opens, with or without devices" {
  files: [(Literal, Text)] = [("acme.csv", lobby), ("last-visit.json", record_with_wifi())]
  expect_stop(files, "--boxes acme.csv", "CONTROLLER_URL")
  expect_stop([("acme.json", record_before_keeping("", []))], "--visit acme.json", "CONTROLLER_URL")
}

test "a record whose date doesn't exist is damaged" {
  record = record_with_wifi().replace("2027-01-02", "2027-02-30")
  expect_stop([("last-visit.json", record)], "--save always", "damaged")
}

test "a record with no addresses for its switches opens" {
  expect_stop([("last-visit.json", record_before_addresses)], "", "CONTROLLER_URL")
}

test "today's record opens, and is written as it was read" {
  expect_stop([("last-visit.json", record_with_rosters)], "", "CONTROLLER_URL")
  expect json.encode(json.decode_saved<Visit>(record_with_rosters)) == record_with_rosters
}

test "a record whose roster lists its ids is damaged, which is said before a bad box is" {
  files: [(Literal, Text)] = [
    ("last-visit.json", record_with_rosters.replace(`"ids":{"1":"2","2":"1"}`, `"ids":["2","1"]`)),
    ("acme.csv", "name,kind,address,switch,socket\nPrint hub,printer,,Core,2\n"),
  ]
  expect_stop(files, "--boxes acme.csv", "damaged")
}
