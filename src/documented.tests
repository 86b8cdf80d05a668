// These tests run the real main with a file of boxes.
import server/scenarios { Peers, write_file }
import ./scripted {
  Listed, Script, Scripted, Visited, core, sales, expect_stop, gateway, in_office, lease, row,
  visit_with,
}

with scenarios
with Peers = Scripted()

const heading = "name,kind,address,switch,socket\n"

// ## Opening the file

const older_record = `{"at": "2027-01-08T09:00:00Z", `
  + `"switches": [{"id": "Core", "name": "Core", "is_online": true}], "cables": [], `
  + `"unlisted": [{"spots": [{"switch": "Core", "port": 4}], "text": "on Core socket 4"}], `
  + `"devices": [{"mac": "02:00:00:00:00:03", "name": "pc", "is_nameless": false, `
  + `"spots": [{"switch": "Core", "port": 4}], "text": "the unlisted switch on Core socket 4"}, `
  + `{"mac": "02:00:00:00:00:21", "is_nameless": true, `
  + `"spots": [{"switch": "Core", "port": 4}], "text": "the unlisted switch on Core socket 4"}], `
  + `"switch_macs": ["02:00:00:01:00:00"], "other_macs": ["02:00:00:01:00:01"]}`

test "a spreadsheet's file opens, beside an older record" {
  saved = "\u{feff}name,kind,address,switch,socket\r\n"
    + "\"Phone, front desk\",phone,02-00-00-00-00-21,,\r\n,,,,\r\n\r\n"
    + "Lobby AP,wifi,,Core,7\r\nRack hub,switch,,Core,7\r\n"
  files: [(Literal, Text)] = [("acme.csv", saved), ("last-visit.json", older_record)]
  expect_stop(files, "--boxes acme.csv", "CONTROLLER_URL")
}

test "an address may be spelled in many ways" {
  rows = "A,wifi,0200.0000.0020,,\nB,wifi,020000000021,,\nC,wifi,020000-000022,,\n"
    + "D,phone,02-00-00-00-00-23,,\nE,phone,02.00.00.00.00.24,,\nF,switch,1821.6810.0200,,\n"
  expect_stop([("acme.csv", heading + rows)], "--boxes acme.csv", "CONTROLLER_URL")
}

test "a bad row stops the program, which names the file and the line" {
  (rows, line) = each(
    ("Lobby AP,wifi,,Core,7\nPrint hub,printer,,Core,2\n", 3),
    ("Lobby AP,wifi,02:00:00:00:00:2a,,\n\nBack AP,wifi,0200.0000.002A,,\n", 4),
    ("Front phone,phone,02:00:00:00:00:21,Sales,4\n", 2),
  )

  files: [(Literal, Text)] = [("acme.csv", heading + rows), ("last-visit.json", older_record)]
  expect_stop(files, "--boxes acme.csv --save always", "acme.csv, line {line}: ")
}

test "so does an IP address in place of a hardware one" {
  (rows, line) = each(
    ("Lobby AP,wifi,192.168.1.20,,\n", 2),
    ("Lobby AP,wifi,192.168.100.200,,\n", 2),
    ("Lobby AP,wifi,02:00:00:00:00:20,,\n\nFront phone,phone, 010.000.000.021 ,,\n", 4),
  )

  reason = "acme.csv, line {line}: the address isn't a hardware address"
  expect_stop([("acme.csv", heading + rows)], "--boxes acme.csv", reason)
}

test "so does a file that's missing" { expect_stop([], "--boxes acme.csv", "acme.csv") }

// ## The office

// A device whose address ends in `id`. Core's socket 5 is cabled to Sales's socket 8, so those are
// where each hears the other's devices.
data Host { id: Text, name: Text?, core: Int = 5, sales: Int = 8 }

const hosts: List<Host> = [
  Host { id: "01", name: "gateway", core: 1 },
  Host { id: "20", name: none, core: 7 },
  Host { id: "30", name: "tablet", core: 7 },
  Host { id: "31", name: "mobile", core: 7 },
  Host { id: "07", name: "printer", sales: 2 },
  Host { id: "05", name: "till", sales: 3 },
  Host { id: "06", name: "scanner", sales: 3 },
  Host { id: "21", name: "phone", sales: 4 },
  Host { id: "03", name: "pc", sales: 4 },
  Host { id: "04", name: "laptop", sales: 6 },
  Host { id: "33", name: "reader", sales: 6 },
]

const documented = """
  Lobby AP,wifi,02:00:00:00:00:20,,
  Back AP,wifi,,Sales,6
  Front phone,phone,02:00:00:00:00:21,,
  Print hub,switch,,Sales,2
  Attic hub,switch,,Core,9

  """

fn Host.mac(self) -> Text { "02:00:00:00:00:{@id}" }

// The office, with these hosts added or moved, and those with these ids gone.
fn office(changed: [Host] = [], gone: [Text] = []) -> Script {
  kept = hosts.filter(host => not gone.has(host.id) and changed.all(each => each.id != host.id))
  all = kept + changed
  var tables = Map<Text, List<Text>>()
  tables["Core"] = [row(sales, "5")] + all.map(host => row(host.mac(), "{host.core}"))
  tables["Sales"] = [row(core, "8")] + all.map(host => row(host.mac(), "{host.sales}"))
  Script {
    switches: [Listed { id: "Core", macs: [core] }, Listed { id: "Sales", macs: [sales] }],
    tables,
    router: gateway,
    leases: all.filter_map(host => lease(host.mac(), try host.name)),
  }
}

// The phone and the pc are on the cable between Core and Sales.
fn with_phone_between() -> Script {
  office([Host { id: "21", name: "phone" }, Host { id: "03", name: "pc" }])
}

fn with_cam() -> Script { office([Host { id: "08", name: "cam", sales: 4 }]) }

// With no rows, there's no file.
fn visit(script: Script, rows: Str? = documented) -> Visited {
  text = rows else return visit_with(script, "--pause 2s")
  write_file("acme.csv", heading + text)
  visit_with(script, "--pause 2s --boxes acme.csv")
}

// ## The tree

test "the boxes name the unlisted switches that they account for" {
  in_office(() => {
    expect visit(office()).report.starts_with("""
      Switches
        Core (02:00:00:01:00:00)
        ├─ socket 5 ── socket 8 of Sales (02:00:00:01:00:01)
        │  ├─ socket 3 ── PROBABLE UNLISTED SWITCH with 2 devices
        │  ├─ socket 4 ── Front phone (phone) with 1 device
        │  └─ socket 6 ── Back AP (wifi) with 2 devices
        └─ socket 7 ── Lobby AP (wifi) with 2 devices

      Devices
      """)
  })
}

test "a phone doesn't account for a third device, however it's given" {
  in_office(() => {
    rows = each(documented, "Front phone,phone,,Sales,4")
    expect visit(with_cam(), rows).report.contains(
      "socket 4 ── PROBABLE UNLISTED SWITCH with 3 devices (documented here: Front phone)\n"
    )
  })
}

test "only a switch accounts for one between listed switches" {
  in_office(() => {
    expect visit(with_phone_between()).report.contains(
      "socket 5 ── PROBABLE UNLISTED SWITCH with 2 devices (documented here: Front phone)\n"
        + "  │  └─ socket 8 of Sales"
    )

    rows = documented + each("Rack hub,switch,,Sales,8", "Rack hub,switch,,Core,5")
    expect visit(with_phone_between(), rows).report
      .contains("socket 5 ── Rack hub (switch) with 2 devices\n  │  └─ socket 8 of Sales")
  })
}

test "several boxes come in the file's order, and only those that name it aren't counted" {
  (rows, text) = each(
    (
      "Z,switch,,Core,7\nAP,wifi,020000000020,,\nA,switch,020000000030,,",
      "Z / A (switch) with 2 devices",
    ),
    (
      "A,switch,020000000031,,\nB,switch,020000000020,,\nC,switch,020000000030,,",
      "A / B / C (switch)",
    ),
    (
      "Z,wifi,,Core,7\nA,wifi,020000000020,,",
      "PROBABLE UNLISTED SWITCH with 3 devices (documented here: Z / A)",
    ),
  )

  in_office(() => {
    expect visit(office(), rows).report.contains("socket 7 ── {text}\n")
  })
}

test "one with the router on it may be the router, unless it's named" {
  (rows, text) = each(
    ("AP,wifi,,Core,7", "AP (wifi) with 4 devices"),
    (
      "P,phone,,Core,7",
      "PROBABLE UNLISTED SWITCH with 4 devices, which may be the router itself (documented here: P)",
    ),
  )

  script = office([Host { id: "01", name: "gateway", core: 7 }])
  in_office(() => {
    expect visit(script, rows).report.contains("socket 7 ── {text}\n")
  })
}

// ## The list of devices

test "devices are listed on the boxes, or perhaps through them" {
  in_office(() => {
    expect visit(office()).report.cut_text("\n\n").1 == """
      Devices
        gateway   02:00:00:00:00:01  -  Core socket 1
        Lobby AP  02:00:00:00:00:20  -  Lobby AP on Core socket 7
        tablet    02:00:00:00:00:30  -  Lobby AP on Core socket 7
        mobile    02:00:00:00:00:31  -  Lobby AP on Core socket 7
        printer   02:00:00:00:00:07  -  Sales socket 2 (perhaps through Print hub)
        till      02:00:00:00:00:05  -  the unlisted switch on Sales socket 3
        scanner   02:00:00:00:00:06  -  the unlisted switch on Sales socket 3
        pc        02:00:00:00:00:03  -  Front phone on Sales socket 4
        phone     02:00:00:00:00:21  -  Front phone on Sales socket 4
        laptop    02:00:00:00:00:04  -  Back AP on Sales socket 6
        reader    02:00:00:00:00:33  -  Back AP on Sales socket 6

      """
  })
}

test "a box between listed switches is a place, even a possible one" {
  var script = with_phone_between()
  script.tables["Core"].push(row("02:00:00:00:00:09", "5"))
  in_office(() => {
    report = visit(script, documented + "Rack hub,switch,,Sales,8").report
    place = "Rack hub between Core socket 5 and Sales socket 8"
    expect report.contains("pc        02:00:00:00:00:03  -  {place}\n")
    expect report.contains("02:00:00:00:00:09  -  perhaps {place} or somewhere on Sales\n")
  })
}

test "an unlisted switch that isn't drawn takes no name" {
  var script = office()
  script.tables["Core"].push(row("02:00:00:00:00:09", "5"))
  in_office(() => {
    expect visit(script, "Rack hub,switch,,Sales,8").report.contains(
      "perhaps an unlisted switch between Core socket 5 and Sales socket 8 or somewhere on Sales\n"
    )
  })
}

test "a router that gives itself no name takes its box's" {
  script = office([Host { id: "01", name: none, core: 1 }])
  in_office(() => {
    expect visit(script, "Hall AP,wifi,{gateway},,").report.contains("Hall AP    {gateway}")
  })
}

// ## Warnings

test "a box that wasn't seen gets a warning, which isn't a gap" {
  in_office(() => {
    run = visit(office())
    expect run.warnings == ["Attic hub wasn't seen."]
    expect run.exit_code == 0 and not run.kept_record
  })
}

test "a box is seen by its address anywhere, or by what's surely on its socket" {
  rows = """
    Alone,wifi,02:00:00:00:00:07,,
    Unlocated,wifi,02:00:00:00:00:09,,
    Unheard,wifi,02:00:00:00:00:99,,
    Listed,switch,{sales},,
    On a plain cable,switch,,Sales,8
    On no known switch,switch,,Attic,3
    Naming,switch,,Sales,3
    Not naming,phone,,Sales,3
    """
  var script = office()
  script.tables["Core"].push(row("02:00:00:00:00:09", "5"))
  in_office(() => {
    run = visit(script, rows)
    unseen: List<Text> = ["Unheard", "Listed", "On a plain cable", "On no known switch"]
    expect run.warnings == unseen.map(name => "{name} wasn't seen.") and run.exit_code == 0
    expect visit(with_phone_between(), "Rack hub,switch,,Sales,8").warnings == []
  })
}

// ## Changes

fn changes(script: Script, rows: Str? = documented) -> List<Text> {
  report = visit(script, rows).report
  section = report.cut_text("\nChanges since ").1 else panic("there's a record")
  section.lines()[1..].map(line => copy line.trim())
}

fn after_a_documented_visit(scene: fn()) {
  in_office(() => {
    expect not visit(office()).kept_record
    scene()
  })
}

test "starting, adding to or dropping the file is no change" {
  in_office(() => {
    _ = visit(office(), none)
    expect changes(office()) == ["none"]
    if each(false, true) {
      edited = documented.replace("Lobby AP,wifi", "Hall hub,switch") + "Till hub,switch,,Sales,3"
      expect changes(office(), edited) == ["none"]
    }

    expect changes(office(), none) == ["none"]
  })
}

test "a switch behind a phone is newly found, once" {
  after_a_documented_visit(() => {
    expect changes(with_cam()) == [
      "Newly found: a probable unlisted switch on Sales socket 4",
      "New: cam (02:00:00:00:00:08): the unlisted switch on Sales socket 4",
    ]
    expect changes(with_cam()) == ["none"]
  })
}

test "a phone whose pc is off is neither lost nor found" {
  after_a_documented_visit(() => {
    script = office(gone: ["03"])
    expect changes(script)
      == ["Not heard this time: pc (02:00:00:00:00:03): was Front phone on Sales socket 4"]
    expect visit(script).report.contains("phone     02:00:00:00:00:21  -  Sales socket 4\n")
    expect changes(office())
      == ["Back: pc (02:00:00:00:00:03): Front phone on Sales socket 4 (last heard 2027-03-01)"]
  })
}

test "one that the file no longer accounts for is newly found, even if the file has no boxes" {
  in_office(() => {
    _ = visit(with_phone_between(), "Rack hub,switch,,Sales,8")
    expect changes(with_phone_between(), "")
      == ["Newly found: a probable unlisted switch between Core socket 5 and Sales socket 8"]
  })
}

test "one that was probable is no longer found, whatever the file now says" {
  after_a_documented_visit(() => {
    expect changes(office(gone: ["06"]), documented + "Till hub,switch,,Sales,3") == [
      "No longer found: the probable unlisted switch on Sales socket 3",
      "Not heard this time: scanner (02:00:00:00:00:06): was the unlisted switch on Sales socket 3",
    ]
  })
}

// ## Wi-Fi

const roamed_tablet = Host { id: "30", name: "tablet", sales: 6 }
const guest = Host { id: "32", name: "guest", core: 7 }

test "devices on Wi-Fi don't move, and those that come and go are only counted" {
  after_a_documented_visit(() => {
    script = office([roamed_tablet, Host { id: "04", name: "laptop", core: 3 }, guest], ["31"])
    expect changes(script) == [
      "Moved: laptop (02:00:00:00:00:04): was Back AP on Sales socket 6; now Core socket 3",
      "On Wi-Fi: 1 new, 1 not heard this time",
    ]
  })
}

test "the count is printed unless both parts are 0" {
  after_a_documented_visit(() => {
    expect changes(office([guest])) == ["On Wi-Fi: 1 new, 0 not heard this time"]
    expect changes(office(gone: ["31"])) == ["On Wi-Fi: 0 new, 2 not heard this time"]
    expect changes(office([roamed_tablet, Host { id: "04", name: "laptop", core: 7 }], ["31"]))
      == ["none"]
  })
}

test "a device that joins Wi-Fi has moved, and one on it can be renamed" {
  after_a_documented_visit(() => {
    script =
      office([Host { id: "07", name: "printer", core: 7 }, Host { ..roamed_tablet, name: "pad" }])
    expect changes(script) == [
      "Moved: printer (02:00:00:00:00:07): was Sales socket 2; now Lobby AP on Core socket 7",
      "Renamed: pad (02:00:00:00:00:30): was tablet",
    ]
  })
}

test "a box's own address is never on Wi-Fi" {
  after_a_documented_visit(() => {
    expect changes(office(gone: ["20"]), documented + "Lobby AP,wifi,,Core,7")
      == ["Not heard this time: Lobby AP (02:00:00:00:00:20): was Lobby AP on Core socket 7"]
    expect changes(office())
      == ["Back: Lobby AP (02:00:00:00:00:20): Lobby AP on Core socket 7 (last heard 2027-03-01)"]
  })
}

test "a device that isn't located is on Wi-Fi only if all its places are" {
  (port, line) = each(
    ("6", "On Wi-Fi: 1 new, 0 not heard this time"),
    (
      "3",
      "New: guest (02:00:00:00:00:32): "
        + "perhaps an unlisted switch on Sales socket 3 or Lobby AP on Core socket 7",
    ),
  )

  var script = office([guest])
  _ = script.tables["Sales"].pop()
  script.tables["Sales"].push(row(guest.mac(), port))
  after_a_documented_visit(() => { expect changes(script) == [line] })
}

test "each visit is judged by its own file" {
  after_a_documented_visit(() => {
    expect changes(office([roamed_tablet, guest], ["31"]), none) == [
      "Moved: tablet (02:00:00:00:00:30): was Lobby AP on Core socket 7; "
        + "now the unlisted switch on Sales socket 6",
      "New: guest (02:00:00:00:00:32): the unlisted switch on Core socket 7",
      "On Wi-Fi: 0 new, 1 not heard this time",
    ]
  })
}

test "an older record has nothing named or on Wi-Fi" {
  in_office(() => {
    write_file("last-visit.json", older_record)
    lines = changes(office(gone: ["03", "21"]), "AP,wifi,,Core,4")
    expect lines.has("No longer found: the probable unlisted switch on Core socket 4")
    expect lines.count(line => line.starts_with("Not heard this time: ")) == 2
    expect not lines.any(line => line.starts_with("On Wi-Fi"))
  })
}
