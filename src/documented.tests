// These tests run the real main with a file of boxes.
import server/scenarios { Peers, write_file }
import ./hosts {
  Host, core, gateway, guest, listed, mobile, office, pc, sales, switch_mac, tablet, with_changes,
}
import ./older_records { record_before_boxes }
import ./scripted { Script, Scripted, Visited, changes_in, expect_stop, in_office, row, visit_with }

with scenarios
with Peers = Scripted()

const heading = "name,kind,address,switch,socket\n"

// ## Opening the file

test "a spreadsheet's file opens, beside an older record" {
  saved = "\u{feff}name,kind,address,switch,socket\r\n"
    + "\"Phone, front desk\",phone,02-00-00-00-00-21,,\r\n,,,,\r\n\r\n"
    + "Lobby AP,wifi,,Core,7\r\nRack hub,switch,,Core,7\r\n"
  files: [(Literal, Text)] = [("acme.csv", saved), ("last-visit.json", record_before_boxes)]
  expect_stop(files, "--boxes acme.csv", "CONTROLLER_URL")
}

test "an address may be spelled in many ways" {
  rows = "A,wifi,0200.0000.0020,,\nB,wifi,020000000021,,\nC,wifi,020000-000022,,\n"
    + "D,phone,02-00-00-00-00-23,,\nE,phone,02.00.00.00.00.24,,\nF,switch,1821.6810.0200,,\n"
  expect_stop([("acme.csv", heading + rows)], "--boxes acme.csv", "CONTROLLER_URL")
}

test "a bad row stops the program, which names the file and the line" {
  (rows, line) = each(
    ("Lobby AP,wifi,,Core,7\nPrint hub,printer,,Core,2\n", 3),
    ("Lobby AP,wifi,02:00:00:00:00:2a,,\n\nBack AP,wifi,0200.0000.002A,,\n", 4),
    ("Front phone,phone,02:00:00:00:00:21,Sales,4\n", 2),
  )

  files: [(Literal, Text)] = [
    ("acme.csv", heading + rows),
    ("last-visit.json", record_before_boxes),
  ]
  expect_stop(files, "--boxes acme.csv --save always", "acme.csv, line {line}: ")
}

test "another header stops the program, which counts the blank lines before it" {
  text = "\n,,,,\nname;kind;address;switch;socket\nLobby AP;wifi;;Core;7\n"
  expect_stop([("acme.csv", text)], "--boxes acme.csv", "acme.csv, line 3: ")
}

test "an IP address in place of a hardware one stops the program" {
  (rows, line) = each(
    ("Lobby AP,wifi,192.168.1.20,,\n", 2),
    ("Lobby AP,wifi,192.168.100.200,,\n", 2),
    ("Lobby AP,wifi,02:00:00:00:00:20,,\n\nFront phone,phone, 010.000.000.021 ,,\n", 4),
    ("Lobby AP,wifi,,Core,7\nBack AP,wifi,fe80::1234:5678,,\n", 3),
  )

  reason = "acme.csv, line {line}: the address isn't a hardware address"
  expect_stop([("acme.csv", heading + rows)], "--boxes acme.csv", reason)
}

test "a file of boxes that's missing stops the program" {
  expect_stop([], "--boxes acme.csv", "acme.csv")
}

// ## The office

const access_point = Host { mac: "02:00:00:00:00:20", port: 7 }
const printer = Host { mac: "02:00:00:00:00:07", name: "printer", switch: sales, port: 2 }
const till = Host { mac: "02:00:00:00:00:05", name: "till", switch: sales, port: 3 }
const scanner = Host { mac: "02:00:00:00:00:06", name: "scanner", switch: sales, port: 3 }
const phone = Host { mac: "02:00:00:00:00:21", name: "phone", switch: sales, port: 4 }
const laptop = Host { mac: "02:00:00:00:00:04", name: "laptop", switch: sales, port: 6 }
const reader = Host { mac: "02:00:00:00:00:33", name: "reader", switch: sales, port: 6 }

const usual: List<Host> = [
  access_point,
  tablet,
  mobile,
  printer,
  till,
  scanner,
  phone,
  pc.on(sales, 4),
  laptop,
  reader,
]

// It's somewhere behind Core's cable to Sales.
const quiet = Host { mac: "02:00:00:00:00:09", switch: sales, port: 9, is_quiet: true }

const documented = """
  Lobby AP,wifi,02:00:00:00:00:20,,
  Back AP,wifi,,Sales,6
  Front phone,phone,02:00:00:00:00:21,,
  Print hub,switch,,Sales,2
  Attic hub,switch,,Core,9

  """

// The usual office, with some hosts added or moved, and others gone.
fn acme(changed: [Host] = [], gone: [Host] = []) -> Script {
  present = usual.filter(host => gone.all(each => each.mac != host.mac))
  office(with_changes(present, changed), listed(2))
}

// These are on the cable between Core and Sales.
const between: List<Host> = [phone.on(core, 5), pc.on(core, 5)]

fn with_cam() -> Script {
  acme([Host { mac: "02:00:00:00:00:08", name: "cam", switch: sales, port: 4 }])
}

// With no rows, there's no file.
fn visit(script: Script, rows: Str? = documented) -> Visited {
  text = rows else return visit_with(script, "--pause 2s")
  write_file("acme.csv", heading + text)
  visit_with(script, "--pause 2s --boxes acme.csv")
}

// ## The tree

test "the boxes name the unlisted switches that they account for" {
  in_office(() => {
    expect visit(acme()).report.starts_with("""
      Switches
        Core (02:00:00:01:00:00)
        ├─ socket 5 ── socket 8 of Sales (02:00:00:01:00:01)
        │  ├─ socket 3 ── PROBABLE UNLISTED SWITCH with 2 devices
        │  ├─ socket 4 ── Front phone (phone) with 1 device
        │  └─ socket 6 ── Back AP (wifi) with 2 devices
        └─ socket 7 ── Lobby AP (wifi) with 2 devices

      Devices
      """)
  })
}

test "a phone doesn't account for a third device, however it's given" {
  in_office(() => {
    rows = each(documented, "Front phone,phone,,Sales,4")
    expect visit(with_cam(), rows).report.contains(
      "socket 4 ── PROBABLE UNLISTED SWITCH with 3 devices (documented here: Front phone)\n"
    )
  })
}

test "only a switch accounts for one between listed switches" {
  in_office(() => {
    expect visit(acme(between)).report.contains(
      "socket 5 ── PROBABLE UNLISTED SWITCH with 2 devices (documented here: Front phone)\n"
        + "  │  └─ socket 8 of Sales"
    )

    rows = documented + each("Rack hub,switch,,Sales,8", "Rack hub,switch,,Core,5")
    expect visit(acme(between), rows).report
      .contains("socket 5 ── Rack hub (switch) with 2 devices\n  │  └─ socket 8 of Sales")
  })
}

test "several boxes come in the file's order, and only those that name it aren't counted" {
  (rows, text) = each(
    (
      "Z,switch,,Core,7\nAP,wifi,020000000020,,\nA,switch,020000000030,,",
      "Z / A (switch) with 2 devices",
    ),
    (
      "A,switch,020000000031,,\nB,switch,020000000020,,\nC,switch,020000000030,,",
      "A / B / C (switch)",
    ),
    (
      "Z,wifi,,Core,7\nA,wifi,020000000020,,",
      "PROBABLE UNLISTED SWITCH with 3 devices (documented here: Z / A)",
    ),
  )

  in_office(() => {
    expect visit(acme(), rows).report.contains("socket 7 ── {text}\n")
  })
}

test "an unlisted switch with the router on it may be the router, unless it's named" {
  (rows, text) = each(
    ("AP,wifi,,Core,7", "AP (wifi) with 4 devices"),
    (
      "P,phone,,Core,7",
      "PROBABLE UNLISTED SWITCH with 4 devices, which may be the router itself (documented here: P)",
    ),
  )

  script = acme([gateway.on(core, 7)])
  in_office(() => {
    expect visit(script, rows).report.contains("socket 7 ── {text}\n")
  })
}

// ## The list of devices

test "devices are listed on the boxes, or perhaps through them" {
  in_office(() => {
    expect visit(acme()).report.cut_text("\n\n").1 == """
      Devices
        gateway   02:00:00:00:00:01  -  Core socket 1
        Lobby AP  02:00:00:00:00:20  -  Lobby AP on Core socket 7
        tablet    02:00:00:00:00:30  -  Lobby AP on Core socket 7
        mobile    02:00:00:00:00:31  -  Lobby AP on Core socket 7
        printer   02:00:00:00:00:07  -  Sales socket 2 (perhaps through Print hub)
        till      02:00:00:00:00:05  -  the unlisted switch on Sales socket 3
        scanner   02:00:00:00:00:06  -  the unlisted switch on Sales socket 3
        pc        02:00:00:00:00:03  -  Front phone on Sales socket 4
        phone     02:00:00:00:00:21  -  Front phone on Sales socket 4
        laptop    02:00:00:00:00:04  -  Back AP on Sales socket 6
        reader    02:00:00:00:00:33  -  Back AP on Sales socket 6

      """
  })
}

test "a box between listed switches is a place, even a possible one" {
  script = acme(between + [quiet])
  in_office(() => {
    report = visit(script, documented + "Rack hub,switch,,Sales,8").report
    place = "Rack hub between Core socket 5 and Sales socket 8"
    expect report.contains("pc        02:00:00:00:00:03  -  {place}\n")
    expect report.contains("02:00:00:00:00:09  -  perhaps {place} or somewhere on Sales\n")
  })
}

test "an unlisted switch that isn't drawn takes no name" {
  script = acme([quiet])
  in_office(() => {
    expect visit(script, "Rack hub,switch,,Sales,8").report.contains(
      "perhaps an unlisted switch between Core socket 5 and Sales socket 8 or somewhere on Sales\n"
    )
  })
}

test "a router that gives itself no name takes its box's" {
  script = acme([Host { ..gateway, name: none }])
  in_office(() => {
    expect visit(script, "Hall AP,wifi,{gateway.mac},,").report.contains("Hall AP    {gateway.mac}")
  })
}

// ## Warnings

test "a box that wasn't seen gets a warning, which isn't a gap" {
  in_office(() => {
    run = visit(acme())
    expect run.warnings == ["Attic hub wasn't seen."]
    expect run.exit_code == 0 and not run.kept_record
  })
}

test "a box is seen by its address anywhere, or by what's surely on its socket" {
  rows = """
    Alone,wifi,02:00:00:00:00:07,,
    Unlocated,wifi,02:00:00:00:00:09,,
    Unheard,wifi,02:00:00:00:00:99,,
    Listed,switch,{switch_mac(sales)},,
    On a plain cable,switch,,Sales,8
    On no known switch,switch,,Attic,3
    Naming,switch,,Sales,3
    Not naming,phone,,Sales,3
    """
  script = acme([quiet])
  in_office(() => {
    run = visit(script, rows)
    unseen: List<Text> = ["Unheard", "Listed", "On a plain cable", "On no known switch"]
    expect run.warnings == unseen.map(name => "{name} wasn't seen.") and run.exit_code == 0
    expect visit(acme(between), "Rack hub,switch,,Sales,8").warnings == []
  })
}

// ## Changes

fn changes(script: Script, rows: Str? = documented) -> List<Text> {
  changes_in(visit(script, rows))
}

fn after_a_documented_visit(scene: fn()) {
  in_office(() => {
    expect not visit(acme()).kept_record
    scene()
  })
}

test "starting, adding to or dropping the file is no change" {
  in_office(() => {
    _ = visit(acme(), none)
    expect changes(acme()) == ["none"]
    if each(false, true) {
      edited = documented.replace("Lobby AP,wifi", "Hall hub,switch") + "Till hub,switch,,Sales,3"
      expect changes(acme(), edited) == ["none"]
    }

    expect changes(acme(), none) == ["none"]
  })
}

test "a switch behind a phone is newly found, once" {
  after_a_documented_visit(() => {
    expect changes(with_cam()) == [
      "Newly found: a probable unlisted switch on Sales socket 4",
      "New: cam (02:00:00:00:00:08): the unlisted switch on Sales socket 4",
    ]
    expect changes(with_cam()) == ["none"]
  })
}

test "a phone whose pc is off is neither lost nor found" {
  after_a_documented_visit(() => {
    script = acme(gone: [pc])
    expect changes(script)
      == ["Not heard this time: pc (02:00:00:00:00:03): was Front phone on Sales socket 4"]
    expect visit(script).report.contains("phone     02:00:00:00:00:21  -  Sales socket 4\n")
    expect changes(acme())
      == ["Back: pc (02:00:00:00:00:03): Front phone on Sales socket 4 (last heard 2027-03-01)"]
  })
}

test "a switch that the file no longer accounts for is newly found, even if the file has no boxes" {
  in_office(() => {
    _ = visit(acme(between), "Rack hub,switch,,Sales,8")
    expect changes(acme(between), "")
      == ["Newly found: a probable unlisted switch between Core socket 5 and Sales socket 8"]
  })
}

test "a switch that was probable is no longer found, whatever the file now says" {
  after_a_documented_visit(() => {
    expect changes(acme(gone: [scanner]), documented + "Till hub,switch,,Sales,3") == [
      "No longer found: the probable unlisted switch on Sales socket 3",
      "Not heard this time: scanner (02:00:00:00:00:06): was the unlisted switch on Sales socket 3",
    ]
  })
}

// ## Wi-Fi

const roamed_tablet = tablet.on(sales, 6)

test "devices on Wi-Fi don't move, and those that come and go are only counted" {
  after_a_documented_visit(() => {
    script = acme([roamed_tablet, laptop.on(core, 3), guest], [mobile])
    expect changes(script) == [
      "Moved: laptop (02:00:00:00:00:04): was Back AP on Sales socket 6; now Core socket 3",
      "On Wi-Fi: 1 new, 1 not heard this time",
    ]
  })
}

test "the count is printed unless both parts are 0" {
  after_a_documented_visit(() => {
    expect changes(acme([guest])) == ["On Wi-Fi: 1 new, 0 not heard this time"]
    expect changes(acme(gone: [mobile])) == ["On Wi-Fi: 0 new, 2 not heard this time"]
    expect changes(acme([roamed_tablet, laptop.on(core, 7)], [mobile])) == ["none"]
  })
}

test "a device that joins Wi-Fi has moved, and one on it can be renamed" {
  after_a_documented_visit(() => {
    script = acme([printer.on(core, 7), Host { ..roamed_tablet, name: "pad" }])
    expect changes(script) == [
      "Moved: printer (02:00:00:00:00:07): was Sales socket 2; now Lobby AP on Core socket 7",
      "Renamed: pad (02:00:00:00:00:30): was tablet",
    ]
  })
}

test "a box's own address is never on Wi-Fi" {
  after_a_documented_visit(() => {
    expect changes(acme(gone: [access_point]), documented + "Lobby AP,wifi,,Core,7")
      == ["Not heard this time: Lobby AP (02:00:00:00:00:20): was Lobby AP on Core socket 7"]
    expect changes(acme())
      == ["Back: Lobby AP (02:00:00:00:00:20): Lobby AP on Core socket 7 (last heard 2027-03-01)"]
  })
}

test "a device that isn't located is on Wi-Fi only if all its places are" {
  (port, line) = each(
    ("6", "On Wi-Fi: 1 new, 0 not heard this time"),
    (
      "3",
      "New: guest (02:00:00:00:00:32): "
        + "perhaps an unlisted switch on Sales socket 3 or Lobby AP on Core socket 7",
    ),
  )

  var script = acme([guest])
  script.forget("Sales", guest.mac)
  script.tables["Sales"].push(row(guest.mac, port))
  after_a_documented_visit(() => { expect changes(script) == [line] })
}

test "each visit is judged by its own file" {
  after_a_documented_visit(() => {
    expect changes(acme([roamed_tablet, guest], [mobile]), none) == [
      "Moved: tablet (02:00:00:00:00:30): was Lobby AP on Core socket 7; "
        + "now the unlisted switch on Sales socket 6",
      "New: guest (02:00:00:00:00:32): the unlisted switch on Core socket 7",
      "On Wi-Fi: 0 new, 1 not heard this time",
    ]
  })
}

test "an older record has nothing named or on Wi-Fi" {
  in_office(() => {
    write_file("last-visit.json", record_before_boxes)
    lines = changes(acme(gone: [pc, phone]), "AP,wifi,,Core,4")
    expect lines.has("No longer found: the probable unlisted switch on Core socket 4")
    expect lines.count(line => line.starts_with("Not heard this time: ")) == 2
    expect not lines.any(line => line.starts_with("On Wi-Fi"))
  })
}
