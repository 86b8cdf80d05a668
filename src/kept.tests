// These tests run the real main once a day, in an office whose devices are switched off and on.
import json
import random
import time
import server/scenarios { Peers, move_clock, read_file, run_command, write_file }
import ./hosts {
  Host, core, core_with, gateway, guest, listed, lobby, mobile, nas, office, pc, place_of, sales,
  spare_mac, switch_mac, tablet,
}
import ./older_records { record_with_wifi }
import ./scripted {
  Listed, Script, Scripted, Visited, briefly, changes_in, day, expect_stop, on_january_2,
  visit_with,
}
import ./visit { Visit }

with scenarios
with Peers = Scripted()

fn from_january(scene: fn()) {
  on_january_2(() => {
    write_file("acme.csv", lobby)
    scene()
  })
}

// ## What the record keeps

fn kept() -> List<Text> {
  saved = read_file("last-visit.json") else panic("a visit was saved")
  json.decode_saved<Visit>(saved).kept.map(each => {
    "{each.device.name else "?"} on {each.device.text}, {time.date(each.visit_at)}"
  })
}

const nas_unheard = "Not heard this time: nas (02:00:00:00:00:02): was Core socket 2"
const pc_unheard = "Not heard this time: pc (02:00:00:00:00:03): was Core socket 4"

test "a device is unheard once, and then kept in silence until it's heard" {
  from_january(() => {
    _ = day(core_with([nas, pc]))
    expect day(core_with([pc])) == [nas_unheard]
    expect day(core_with([])) == [pc_unheard]
    expect day(core_with([])) == ["none"]
    expect kept() == ["nas on Core socket 2, 2027-01-02", "pc on Core socket 4, 2027-01-03"]

    _ = day(core_with([nas]))
    expect kept() == ["pc on Core socket 4, 2027-01-03"]
  })
}

test "a device that was on Wi-Fi isn't kept" {
  from_january(() => {
    _ = day(core_with([pc, tablet, mobile, guest]), "--boxes acme.csv")
    _ = day(core_with([tablet, mobile]), each("--boxes acme.csv", ""))
    expect kept() == ["pc on Core socket 4, 2027-01-02"]
  })
}

test "an access point's only guest isn't taken to be on Wi-Fi, so it's kept" {
  phone = Host { ..tablet, name: "phone" }
  days: List<(Bool, List<Text>)> = [
    (false, []),
    (true, ["New: phone (02:00:00:00:00:30): Core socket 7"]),
    (false, ["Not heard this time: phone (02:00:00:00:00:30): was Core socket 7"]),
    (true, ["Back: phone (02:00:00:00:00:30): Core socket 7 (last heard 2027-01-03)"]),
  ]

  from_january(() => {
    for (is_heard, lines) in days {
      run = visit_with(core_with(if is_heard { [phone] } else { [] }), "{briefly} --boxes acme.csv")
      expect run.exit_code == 0 and not run.kept_record and changes_in(run) == lines
      expect run.warnings == if is_heard { [] } else { ["Lobby AP wasn't seen."] }
      if is_heard {
        expect place_of(phone, run) == "Core socket 7 (perhaps through Lobby AP)"
      }

      move_clock(24h)
    }
  })
}

// ## Coming back

fn nas_back(date: Str) -> Text {
  "Back: nas (02:00:00:00:00:02): Core socket 2 (last heard {date})"
}

// nas is heard on the 2nd, and is off on the 3rd and 4th.
fn on_the_fifth(scene: fn()) {
  from_january(() => {
    _ = day(core_with([nas, pc]))
    expect day(core_with([pc])) == [nas_unheard]
    expect day(core_with([pc])) == ["none"]
    scene()
  })
}

test "a device on its old socket is back, once" {
  on_the_fifth(() => {
    report = visit_with(core_with([nas, pc])).report
    expect report.ends_with("\nChanges since 2027-01-04\n  {nas_back("2027-01-02")}\n")
    move_clock(24h)
    expect day(core_with([nas, pc])) == ["none"]
  })
}

test "a kept device on another socket has moved, and may have been renamed" {
  script = core_with([Host { ..nas, name: "store", port: 3 }, pc])
  on_the_fifth(() => {
    expect day(script) == [
      "Moved: store (02:00:00:00:00:02): was Core socket 2; now Core socket 3 (last heard 2027-01-02)",
      "Renamed: store (02:00:00:00:00:02): was nas",
    ]
    expect day(script) == ["none"]
  })
}

test "a visit that isn't saved doesn't count" {
  on_the_fifth(() => {
    expect day(core_with([nas, pc]), "--save no") == [nas_back("2027-01-02")]
    expect day(core_with([nas, pc])) == [nas_back("2027-01-02")]
  })
}

test "once a device is back, it can be unheard and kept again" {
  on_the_fifth(() => {
    expect day(core_with([nas, pc])) == [nas_back("2027-01-02")]
    expect day(core_with([pc])) == [nas_unheard]
    expect day(core_with([nas, pc])) == [nas_back("2027-01-05")]
  })
}

test "a kept device that comes back on Wi-Fi gets its line, and a guest is new again" {
  everyone = core_with([nas, pc.on(core, 7), tablet, mobile, guest])
  from_january(() => {
    _ = day(core_with([nas, pc, tablet, mobile, guest]), "--boxes acme.csv")
    expect day(core_with([nas, tablet, mobile]), "--boxes acme.csv")
      == [pc_unheard, "On Wi-Fi: 0 new, 1 not heard this time"]
    expect day(everyone, "--boxes acme.csv") == [
      "Moved: pc (02:00:00:00:00:03): was Core socket 4; now Lobby AP on Core socket 7 "
        + "(last heard 2027-01-02)",
      "On Wi-Fi: 1 new, 0 not heard this time",
    ]
  })
}

test "a kept device that may be where it was is back, and hasn't moved" {
  on_the_fifth(() => {
    expect day(core_with([nas, nas.on(core, 3), pc])) == [
      "Back: nas (02:00:00:00:00:02): perhaps Core socket 2 or Core socket 3 (last heard 2027-01-02)",
    ]
  })
}

// ## When the switches change meanwhile

// pc is on this socket of Sales, or else off. An offline Sales is silent.
fn with_sales(is_online: Bool, pc_port: Int?) -> Script {
  var switches = listed(2), hosts: List<Host> = [nas]
  switches[sales].online = is_online
  if pc_port is some(port) { hosts.push(pc.on(sales, port)) }
  var script = office(hosts, switches)
  if not is_online { script.forget("Core", switch_mac(sales)) }
  script
}

test "a kept device that was behind a switch that wasn't read has only perhaps moved" {
  from_january(() => {
    _ = day(with_sales(is_online: false, pc_port: 4))
    _ = day(with_sales(is_online: true, pc_port: none))
    expect day(with_sales(is_online: true, pc_port: 4)) == [
      "Perhaps moved: pc (02:00:00:00:00:03): was Core socket 5; now Sales socket 4 "
        + "(last heard 2027-01-02)",
    ]
  })
}

test "a switch that was only offline in between puts no move in doubt" {
  from_january(() => {
    _ = day(with_sales(is_online: true, pc_port: 4))
    _ = visit_with(with_sales(is_online: false, pc_port: none), "--save always")
    expect day(with_sales(is_online: true, pc_port: 6)).last()
      == "Moved: pc (02:00:00:00:00:03): was Sales socket 4; now Sales socket 6 (last heard 2027-01-02)"
  })
}

test "a kept address that becomes a listed switch's is kept just until it's heard" {
  mac = switch_mac(sales)
  unlisted = core_with([nas, Host { mac, port: 5 }])
  var as_switch = with_sales(is_online: true, pc_port: none)
  is_heard = each(false, true)
  if not is_heard { as_switch.forget("Core", mac) }

  from_january(() => {
    _ = day(unlisted)
    expect day(core_with([nas])) == ["Not heard this time: {mac}: was Core socket 5"]
    expect day(as_switch).filter(line => line.contains(mac)) == []
    expect kept().is_empty() == is_heard
    expect day(unlisted).filter(line => line.contains(mac))
      == if is_heard { [] } else { ["Back: {mac}: Core socket 5 (last heard 2027-01-02)"] }
  })
}

test "a device is still kept when every switch has been replaced" {
  script = office([nas], [Listed { id: "Core", macs: [spare_mac] }])
  from_january(() => {
    _ = day(core_with([nas, pc]))
    expect visit_with(script, "--save always").report.ends_with("  {pc_unheard}\n")
    expect kept() == ["pc on Core socket 4, 2027-01-02"]
  })
}

// ## Any run of visits

// What the saved visits know of a host: how it was when one last heard it, and whether any has
// since missed it.
data Memory { host: Host, date: Text, is_off: Bool = false }

// Whether it's on the access point's socket. Two others always are, so that the box is drawn.
fn Host.is_on_wifi(self) -> Bool { @port == 7 }

fn Host.place(self) -> Text {
  if @is_on_wifi() { "Lobby AP on Core socket 7" } else { "Core socket {@port}" }
}

// A host is compared with the last saved visit that heard it, and is unheard just once. Those that
// come and go on Wi-Fi are only counted. `hosts` are in the order of their addresses.
fn model_changes(memories: Map<Text, Memory>, hosts: [Host]) -> List<Text> {
  var lines = List<Text>(), new = 0
  for host in hosts {
    memory = memories.get(host.mac) else {
      if host.is_on_wifi() { new += 1 } else { lines.push("New: {host.title()}: {host.place()}") }
      continue
    }

    since = if memory.is_off { " (last heard {memory.date})" } else { "" }
    if memory.host.port != host.port {
      lines.push("Moved: {host.title()}: was {memory.host.place()}; now {host.place()}{since}")
    } else if memory.is_off {
      lines.push("Back: {host.title()}: {host.place()}{since}")
    }

    if memory.host.name != host.name {
      lines.push("Renamed: {host.title()}: was {memory.host.name else "?"}")
    }
  }

  gone = memories.values()
    .filter(memory => not memory.is_off and hosts.all(host => host.mac != memory.host.mac))
    .map(memory => copy memory.host)
  for host in gone.sorted_by(each => each.mac[..]) {
    if not host.is_on_wifi() {
      lines.push("Not heard this time: {host.title()}: was {host.place()}")
    }
  }

  unheard = gone.count(host => host.is_on_wifi())
  if new + unheard > 0 {
    lines.push("On Wi-Fi: {new} new, {unheard} not heard this time")
  }

  if lines.is_empty() { ["none"] } else { lines }
}

fn model_save(edit memories: Map<Text, Memory>, hosts: [Host], date: Str) {
  memories = Map.of(
    memories.values().filter(memory => not memory.host.is_on_wifi()),
    memory => (memory.host.mac, Memory { ..memory, is_off: true }),
  )
  for host in hosts { memories[host.mac] = Memory { host, date } }
}

// Each of four hosts is off, on Wi-Fi or on one of two sockets of its own, with one of two names.
fn random_hosts(edit rng: random.Rng) -> List<Host> {
  var hosts = List<Host>()
  for id in 11..15 {
    if rng.chance(0.5) { continue }
    port = [id, id, id + 10, 7][rng.below(4)]
    name = if rng.chance(0.8) { "pc" } else { "till" }
    hosts.push(Host { mac: "02:00:00:00:00:{id}", name, port })
  }

  hosts + [tablet, mobile]
}

// What the visit would give if the record had no kept devices.
fn with_none_kept(script: Script, arguments: Str) -> Visited {
  saved = read_file("last-visit.json") else panic("a visit was saved")
  write_file("last-visit.json", json.encode(Visit { ..json.decode_saved<Visit>(saved), kept: [] }))
  run = visit_with(script, arguments)
  write_file("last-visit.json", saved)
  run
}

fn without_changes(run: Visited) -> Visited {
  Visited { ..run, report: run.report.cut_text("\nChanges since ").0 }
}

test "over any week, the changes match a plain model, and kept devices alter nothing else" (
  seed: u32,
) {
  var rng = random.new(seed), memories = Map<Text, Memory>()
  from_january(() => {
    first = random_hosts(edit rng)
    _ = day(core_with(first), "--boxes acme.csv")
    model_save(edit memories, first, "2027-01-02")
    for date in 3..9 {
      hosts = random_hosts(edit rng)
      save = ["complete", "complete", "always", "no"][rng.below(4)]
      arguments = "--boxes acme.csv --save {save}"
      has_gap = rng.chance(0.25)
      var script = core_with(hosts)
      if has_gap { script.tables["Core"].push(`{"mac": ""}`) }

      plain = with_none_kept(script, arguments)
      run = visit_with(script, arguments)
      expect without_changes(run) == without_changes(plain)
      expect changes_in(run) == model_changes(memories, hosts)
      if save == "always" or (save == "complete" and not has_gap) {
        model_save(edit memories, hosts, "2027-01-0{date}")
      }

      move_clock(24h)
    }
  })
}

// ## Failures

test "whatever fails as a device goes off, it's back when it's next heard" {
  from_january(() => {
    _ = day(core_with([nas, pc]), "--rounds 1")
    _ = day(core_with([pc]), "--rounds 1")
    _ = simulate(() => visit_with(core_with([]), "--rounds 1"))
    expect day(core_with([nas]), "--rounds 1").first() == nas_back("2027-01-02")
    expect kept() == ["pc on Core socket 4, 2027-01-03"]
  })
}

// ## Records that were saved before

test "an older record has no kept devices, but its own can be kept" {
  from_january(() => {
    write_file("last-visit.json", record_with_wifi())
    expect kept() == []
    expect day(core_with([pc])) == [nas_unheard, "On Wi-Fi: 0 new, 2 not heard this time"]
    expect kept() == ["nas on Core socket 2, 2027-01-02"]
  })
}
