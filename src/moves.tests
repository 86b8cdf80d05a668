// These tests run the real main once a day, and look at what's said to have moved.
import random
import server/scenarios { Peers, move_clock, write_file }
import ./hosts {
  Host, core, core_with, lab, nas, numbered, office, pc, sales, spare_mac, switch_names,
}
import ./older_records { record_before_addresses }
import ./scripted {
  Listed, Script, Scripted, Visited, changes_in, day, expect_stop, on_january_2, row, visit_with,
}

with scenarios
with Peers = Scripted()

const briefly = "--pause 2s"

// What the lists of devices say of where this one is.
fn place_of(host: Host, run: Visited) -> Text {
  rest = run.report.cut_text("{host.mac}  -  ").1 else panic("it's listed")
  copy rest.lines()[0]
}

// ## An address on two VLANs

// nas is on Core socket 2 and Sales socket 3, and was last heard on each so many seconds ago.
fn on_two_vlans(core_age: Str, sales_age: Str) -> Script {
  var script = office([])
  script.tables["1"].append([row(nas.mac, "2", core_age), row(nas.mac, "5", sales_age)])
  script.tables["2"].append([row(nas.mac, "8", core_age), row(nas.mac, "3", sales_age)])
  script
}

test "an address that's listed on two sockets at once may be on either switch, and hasn't moved" {
  scripts = [on_two_vlans("20", "0"), on_two_vlans("0", "20")]
  on_january_2(() => {
    for at, script in scripts {
      run = visit_with(script, briefly)
      place = place_of(nas, run)
      expect place.starts_with("perhaps ") and not place.contains("moved")
      expect place.contains("Core socket 2") and place.contains("Sales socket 3")
      expect run.exit_code == 0 and changes_in(run) == if at == 0 { [] } else { ["none"] }
      move_clock(24h)
    }
  })
}

// ## Switches whose ids change

test "a new id is no change, for devices that are kept too, and hides no gap" {
  at_first = [nas.on(core, 2), pc.on(sales, 3)]
  at_last = [nas.on(core, 2), pc.on(sales, 4)]
  on_january_2(() => {
    _ = day(office(at_first), briefly)
    expect day(office(at_first, numbered(["2", "1"])), briefly) == ["none"]
    expect day(office([pc.on(sales, 3)]), briefly)
      == ["Not heard this time: nas (02:00:00:00:00:02): was Core socket 2"]
    expect day(office(at_last, numbered(["3", "4"])), briefly) == [
      "Back: nas (02:00:00:00:00:02): Core socket 2 (last heard 2027-01-03)",
      "Moved: pc (02:00:00:00:00:03): was Sales socket 3; now Sales socket 4",
    ]

    var switches = numbered(["4", "3"])
    switches[sales].online = false
    run = visit_with(office(at_last, switches), briefly)
    expect run.exit_code == 1 and run.kept_record
    expect changes_in(run).filter(line => is_about_a_switch(line)) == ["Switch now offline: Sales"]
  })
}

fn is_about_a_switch(line: Str) -> Bool {
  line.starts_with("Switch") or line.starts_with("New switch") or line.starts_with("Renamed switch")
}

test "nor is it a new name, for switches that have none or the same" {
  name: Text? = each(none, "Switch")
  visits = [["1", "2"], ["2", "3"]].map(ids => numbered(ids).map(each => Listed { ..each, name }))
  on_january_2(() => {
    _ = day(office([pc.on(sales, 3)], visits[0]))
    expect day(office([pc.on(sales, 3)], visits[1])) == ["none"]
  })
}

test "all zeros doesn't make two switches the same" {
  var before = numbered(["1", "2"]), now = numbered(["2", "1"])
  before[core].macs.push("00:00:00:00:00:00")
  now[sales].macs.push("00:00:00:00:00:00")
  on_january_2(() => {
    _ = day(office([], before))
    expect day(office([], now)) == ["none"]
  })
}

test "a device that moves to the socket that has its old one's id and number has moved" {
  on_january_2(() => {
    _ = day(office([nas.on(core, 2)]))
    expect day(office([nas.on(sales, 2)], numbered(["2", "1"])))
      == ["Moved: nas (02:00:00:00:00:02): was Core socket 2; now Sales socket 2"]
  })
}

fn about(host: Host, lines: [Text]) -> List<Text> { lines.filter(line => line.contains(host.mac)) }

const pc_back = "Back: pc (02:00:00:00:00:03): Sales socket 3 (last heard 2027-01-02)"

// A switch with another address is in Sales's place.
fn with_sales_replaced(ids: [Str]) -> List<Listed> {
  var switches = numbered(ids)
  switches[sales].macs = [spare_mac]
  switches
}

test "a kept device is back on a switch that was away, whichever had its id meanwhile" {
  meanwhile = each(office([], numbered(["2"])), office([], with_sales_replaced(["1", "2"])))

  on_january_2(() => {
    _ = day(office([pc.on(sales, 3)]))
    _ = day(meanwhile)
    expect about(pc, day(office([pc.on(sales, 3)], numbered(["1", "3", "2"])))) == [pc_back]
  })
}

test "so it is on one that replaced its own, and then got another id" {
  on_january_2(() => {
    _ = day(office([pc.on(sales, 3)]))
    _ = day(office([], with_sales_replaced(["1", "2"])))
    expect day(office([pc.on(sales, 3)], with_sales_replaced(["2", "1"]))) == [pc_back]
  })
}

test "a switch that the record knows isn't taken for a kept device's by its new id" {
  var without_sales = office([pc.on(lab, 3)], numbered(["1", "3", "2"]))
  _ = without_sales.switches.remove(sales)
  on_january_2(() => {
    _ = day(office([pc.on(sales, 3)]))
    _ = day(office([], numbered(["1", "2", "3"])))
    expect about(pc, day(without_sales)) == [
      "Perhaps moved: pc (02:00:00:00:00:03): was Sales socket 3; now Lab socket 3 (last heard 2027-01-02)",
    ]
  })
}

test "a record with no address for each switch goes by ids, and after that its kept devices follow their switches" {
  on_january_2(() => {
    write_file("last-visit.json", record_before_addresses)
    move_clock(48h)
    expect day(office([pc.on(sales, 3)])) == ["none"]
    expect day(office([pc.on(sales, 3)], numbered(["3", "1"]))) == ["none"]
    expect day(office([nas.on(core, 2), pc.on(sales, 3)], numbered(["2", "1"])))
      == ["Back: nas (02:00:00:00:00:02): Core socket 2 (last heard 2027-01-02)"]
  })
}

// nas and pc are each off, or on one of two sockets of their own on any switch, and may be quiet.
fn random_hosts(edit rng: random.Rng, switch_count: Size) -> List<Host> {
  var hosts = List<Host>()
  for (host, port) in [(nas, 10), (pc, 20)] {
    if rng.chance(0.3) { continue }
    switch = rng.below(switch_count)
    hosts.push(Host { ..host, switch, port: port + rng.below(2), is_quiet: rng.chance(0.4) })
  }

  hosts
}

// Lab may not be there, and it or Sales may be offline. Any may also give an address that doesn't
// tell switches apart.
fn random_switches(edit rng: random.Rng) -> List<Listed> {
  var switches = numbered(["1", "2", "3"][..rng.between(2, 3)])
  for at, edit switch in switches {
    switch.online = at == core or rng.chance(0.8)
    if rng.chance(0.3) { switch.macs.push("00:00:00:00:00:00") }
  }

  if rng.chance(0.3) {
    for edit switch in switches[..2] { switch.macs.push("00:00:5e:00:01:01") }
  }

  switches
}

test "over any week, each visit is the same whatever ids the controller gives" (seed: u32) {
  var rng = random.new(seed), ids: List<Text> = ["1", "2", "3", "4"]
  on_january_2(() => {
    for _ in 0..7 {
      switches = random_switches(edit rng)
      hosts = random_hosts(edit rng, switches.size)
      rng.shuffle(edit ids)
      renumbered = List.filled_by(switches.size, at => Listed { ..switches[at], id: ids[at] })
      arguments = "--rounds 1 --save {["complete", "always"][rng.below(2)]}"
      expect visit_with(office(hosts, renumbered), "{arguments} --visit renumbered.json")
        == visit_with(office(hosts, switches), "{arguments} --visit steady.json")
      move_clock(24h)
    }
  })
}

// ## Where a device was last located

const quiet_nas = Host { ..nas, switch: sales, port: 3, is_quiet: true }

const on_sales_somewhere =
  "perhaps an unlisted switch between Core socket 5 and Sales socket 8 or somewhere on Sales"

const nas_moved =
  "Moved: nas (02:00:00:00:00:02): was Sales socket 3; now Sales socket 4 (last located 2027-01-02)"

// nas is on Sales socket 3 on the 2nd, and only Core hears it on the 3rd.
fn on_the_fourth(scene: fn()) {
  on_january_2(() => {
    _ = day(office([nas.on(sales, 3)]), briefly)
    expect day(office([quiet_nas]), briefly) == ["none"]
    scene()
  })
}

test "a move is reported once, though vague visits came in between, or it was off" {
  on_the_fourth(() => {
    if each(true, false) {
      expect day(office([quiet_nas]), briefly) == ["none"]
    } else {
      expect day(office([]), briefly)
        == ["Not heard this time: nas (02:00:00:00:00:02): was {on_sales_somewhere}"]
    }

    expect day(office([nas.on(sales, 4)]), briefly) == [nas_moved]
    expect day(office([nas.on(sales, 4)]), briefly) == ["none"]
  })
}

test "if it's where it was, or not where it last may have been, the changes are the usual ones" {
  (host, line) = each(
    (nas.on(sales, 3), "none"),
    (
      nas.on(core, 2),
      "Moved: nas (02:00:00:00:00:02): was " + on_sales_somewhere + "; now Core socket 2",
    ),
  )

  on_the_fourth(() => {
    expect day(office([quiet_nas]), briefly) == ["none"]
    expect day(office([host]), briefly) == [line]
  })
}

test "it's remembered from before it went off, and a vague place may rule it out" {
  on_lab = Host { ..quiet_nas, switch: lab }
  switches = numbered(["1", "2", "3"])

  // Core lists it towards both of the others.
  var on_either = office([quiet_nas], switches)
  on_either.tables["1"].push(row(nas.mac, "6"))
  on_january_2(() => {
    _ = day(office([nas.on(sales, 3)], switches))
    _ = day(office([], switches))
    expect day(on_either) is [line] and line.starts_with("Back: ")
    expect day(office([on_lab], switches)) == [
      "Moved: nas (02:00:00:00:00:02): was Sales socket 3; now {on_lab.place()} (last located 2027-01-02)",
    ]
    expect day(office([on_lab], switches)) == ["none"]
  })
}

test "it has only perhaps moved, once, if its switch is offline now" {
  var switches = numbered(["1", "2"])
  switches[sales].online = false
  on_the_fourth(() => {
    script = office([quiet_nas], switches)
    expect about(nas, changes_in(visit_with(script, "--save always"))) == [
      "Perhaps moved: nas (02:00:00:00:00:02): was Sales socket 3; "
        + "now the unlisted switch on Core socket 5 (last located 2027-01-02)",
    ]
    expect day(script) == ["none"]
  })
}

test "or if its new one wasn't read at the visit that located it" {
  switches = numbered(["1", "2", "3"])
  var on_either = office([quiet_nas], switches)
  on_either.tables["1"].push(row(nas.mac, "6"))
  on_january_2(() => {
    _ = day(office([nas.on(sales, 3)]))
    _ = day(on_either)
    expect day(office([nas.on(lab, 4)], switches)) == [
      "Perhaps moved: nas (02:00:00:00:00:02): was Sales socket 3; now Lab socket 4 (last located 2027-01-02)",
    ]
  })
}

test "one that's on Wi-Fi now has moved just if it wasn't when it was located" {
  (port, line) = each(
    (6, "none"),
    (
      3,
      "Moved: nas (02:00:00:00:00:02): was Sales socket 3; now B on Sales socket 7 (last located 2027-01-02)",
    ),
  )

  guests =
    [0, 1, 2, 3].map(at => Host { mac: "02:00:00:00:00:3{at}", switch: sales, port: 6 + at / 2 })
  on_january_2(() => {
    write_file("acme.csv", "name,kind,address,switch,socket\nA,wifi,,Sales,6\nB,wifi,,Sales,7\n")
    _ = day(office(guests + [nas.on(sales, port)]), "--boxes acme.csv")
    expect day(office(guests + [quiet_nas]), "--boxes acme.csv") == ["none"]
    expect day(office(guests + [nas.on(sales, 7)]), "--boxes acme.csv") == [line]
  })
}

fn Host.is_located(self) -> Bool { @switch == core or not @is_quiet }

fn Host.may_be_at(self, other: Host) -> Bool {
  @switch == other.switch and (@port == other.port or not @is_located() or not other.is_located())
}

fn Host.place(self) -> Text {
  name = switch_names[@switch]
  if @is_located() { return "{name} socket {@port}" }
  "perhaps an unlisted switch between Core socket {@port_on(core)} and {name} socket 8 or somewhere on {name}"
}

// A host at a saved visit that heard it. `is_latest` says that no saved visit has come since.
data Heard { host: Host, date: Text, is_latest: Bool = true }

// The ticket's rules, given all the saved visits that heard this host, in order.
fn model_line(history: [Heard], host: Host) -> Text {
  title = host.title()
  last = history.last() else return "New: {title}: {host.place()}"
  since = if last.is_latest { "" } else { " (last heard {last.date})" }
  if not last.host.may_be_at(host) {
    return "Moved: {title}: was {last.host.place()}; now {host.place()}{since}"
  }

  if history.find_last_where(each => each.host.is_located()) is some(at) {
    was = history[at]
    if history[at..].all(each => each.host.may_be_at(was.host)) and not host.may_be_at(was.host) {
      return "Moved: {title}: was {was.host.place()}; now {host.place()} (last located {was.date})"
    }
  }

  if last.is_latest { "" } else { "Back: {title}: {host.place()}{since}" }
}

test "however often a device is vague or off, each move is told once, as a plain model says" (
  seed: u32,
) {
  var rng = random.new(seed), ids: List<Text> = ["1", "2", "3"], history = List<Heard>()

  // Where each device was last located, unless it has since been said to have moved.
  var believed = Map<Text, Text>()
  on_january_2(() => {
    _ = day(office([], numbered(ids)), "--rounds 1")
    for date in 3..15 {
      // Most stay on one switch, where a vague visit can hide a move.
      hosts = random_hosts(edit rng, 3)
        .map(host => if rng.chance(0.7) { Host { ..host, switch: sales } } else { host })
      rng.shuffle(edit ids)
      is_saved = rng.chance(0.8)
      lines = day(
        office(hosts, numbered(ids)),
        if is_saved { "--rounds 1" } else { "--rounds 1 --save no" },
      )
      for host in hosts {
        line = about(host, lines).join("\n")
        expect line == model_line(history.filter(each => each.host.mac == host.mac), host)
        if host.is_located() and believed.get(host.mac) is some(place) {
          expect place == host.place() or line.starts_with("Moved")
        }

        if is_saved and line.starts_with("Moved") { _ = believed.swap_remove(host.mac) }
        if is_saved and host.is_located() { believed[host.mac] = host.place() }
      }

      if is_saved {
        for edit each in history { each.is_latest = false }
        history.append(hosts.map(host => Heard { host, date: "2027-01-{date.zero_pad(2)}" }))
      }
    }
  })
}

// ## A socket that's taken over

const ann = Host { mac: "02:00:00:00:00:06", name: "anns-laptop", port: 4 }
const anns_vm = Host { mac: "02:00:00:00:00:07", port: 4 }
const bob = Host { mac: "02:00:00:00:00:08", name: "bobs-laptop", port: 4 }

// Core is the only switch, and has the first of these hosts in round 1.
fn changing(first: [Host], later: [Host]) -> Script {
  var script = core_with(later)
  script.at_first = core_with(first).tables
  script
}

test "a laptop that follows two others on a socket isn't located on their unlisted switch" {
  on_january_2(() => {
    run = visit_with(changing([ann, anns_vm], [bob]), briefly)
    expect place_of(bob, run) == "perhaps Core socket 4 or an unlisted switch on Core socket 4"
    expect place_of(ann, run) == "the unlisted switch on Core socket 4"
    expect run.report.contains("socket 4 ── PROBABLE UNLISTED SWITCH with 2 devices\n")
    expect run.exit_code == 0
  })
}

test "nor has one that they follow moved from it" {
  script = changing([bob], [bob.on(core, 6), ann, anns_vm])
  on_january_2(() => {
    run = visit_with(script, briefly)
    expect place_of(bob, run) == "Core socket 6 (moved during this visit)" and run.exit_code == 0
  })
}
