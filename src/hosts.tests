// The office that the tests of the real main visit. Core's socket 5 is cabled to Sales's socket 8,
// and its socket 6 to Lab's socket 8. A test says which switches are listed, and where the devices
// are.
import random
import ./scripted { Listed, Script, Visited, in_office, lease, row, visit_with }

// ## Switches

// Each switch's position in the controller's list.
pub const core = 0
pub const sales = 1
pub const lab = 2

pub const switch_names: List<Text> = ["Core", "Sales", "Lab"]

pub fn switch_mac(switch: Size) -> Text { "02:00:00:01:00:0{switch}" }

// The address of a switch that the office didn't have at first.
pub const spare_mac = "02:00:00:01:00:09"

// The first `count` switches. The controller has no names for them, but their ids read as names.
pub fn listed(count: Size) -> List<Listed> {
  List.filled_by(count, at => Listed { id: switch_names[at], macs: [switch_mac(at)] })
}

// As many switches as there are ids, each with its name.
pub fn numbered(ids: [Str]) -> List<Listed> {
  List.filled_by(ids.size, at => Listed {
    id: ids[at],
    name: switch_names[at],
    macs: [switch_mac(at)],
  })
}

// There are few ids and addresses, so that two lists often have some in common, and two switches
// often share an address. At least one switch is online.
pub fn random_listing(edit rng: random.Rng) -> List<Listed> {
  var ids: List<Text> = ["a", "b", "c", "d"]
  rng.shuffle(edit ids)
  var switches = ids[..rng.between(1, 3)].map(id => Listed {
    id,
    macs: List.filled_by(rng.below(3), _ => "02:00:00:01:00:0{rng.below(5)}"),
    online: rng.chance(0.4),
  })

  switches[0].online = true
  rng.shuffle(edit switches)
  switches
}

// ## Devices

// A device on this socket of this switch. Only Core hears one that's quiet.
pub data Host {
  mac: Text,
  name: Text? = none,
  ip: Text? = none,
  switch: Size = core,
  port: Int,
  is_quiet: Bool = false,
}

pub const gateway = Host { mac: "02:00:00:00:00:01", name: "gateway", port: 1 }
pub const nas = Host { mac: "02:00:00:00:00:02", name: "nas", port: 2 }
pub const pc = Host { mac: "02:00:00:00:00:03", name: "pc", port: 4 }

// These share a socket, where a file of boxes may put an access point.
pub const tablet = Host { mac: "02:00:00:00:00:30", name: "tablet", port: 7 }
pub const mobile = Host { mac: "02:00:00:00:00:31", name: "mobile", port: 7 }
pub const guest = Host { mac: "02:00:00:00:00:32", name: "guest", port: 7 }

pub const lobby = "name,kind,address,switch,socket\nLobby AP,wifi,,Core,7\n"

pub fn Host.on(self, switch: Size, port: Int) -> Host { Host { ..self, switch, port } }

// The port on which this switch hears it.
pub fn Host.port_on(self, switch: Size) -> Int {
  if switch == @switch { @port } else if switch == core { 4 + @switch } else { 8 }
}

// How the changes name it.
pub fn Host.title(self) -> Text {
  if @name is some(name) { "{name} ({@mac})" } else { @mac }
}

// These hosts, with those of `changed` added or in place of their old selves.
pub fn with_changes(hosts: [Host], changed: [Host]) -> List<Host> {
  hosts.filter(host => changed.all(each => each.mac != host.mac)) + changed
}

// nas and pc are each off, or on one of two sockets of their own on any switch, and may be quiet.
pub fn random_hosts(edit rng: random.Rng, switch_count: Size) -> List<Host> {
  var hosts = List<Host>()
  for (host, port) in [(nas, 10), (pc, 20)] {
    if rng.chance(0.3) { continue }
    switch = rng.below(switch_count)
    hosts.push(Host { ..host, switch, port: port + rng.below(2), is_quiet: rng.chance(0.4) })
  }

  hosts
}

// ## Tables

// Each switch hears the router, every switch and these hosts. The router still has leases for nas
// and pc while they're off.
pub fn office(hosts: [Host], switches: [Listed] = numbered(["1", "2"])) -> Script {
  own = List.filled_by(switches.size, at => Host { mac: switches[at].macs[0], switch: at, port: 0 })
  all = with_changes([gateway] + own, hosts)
  var tables = Map<Text, List<Text>>()
  for at, switch in switches {
    heard = all.filter(host => at == core or not host.is_quiet)
    tables[switch.id] = heard.map(host => row(host.mac, "{host.port_on(at)}"))
  }

  named = with_changes([gateway, nas, pc], hosts)
  Script {
    switches,
    tables,
    router: gateway.mac,
    leases: named.filter_map(host => lease(host.mac, try host.name, host.ip)),
  }
}

// The office with Core as its only switch.
pub fn core_with(hosts: [Host]) -> Script { office(hosts, listed(1)) }

// Core has nas, and Sales has pc.
pub fn two_switches(switches: [Listed] = listed(2)) -> Script {
  office([nas, pc.on(sales, 4)], switches)
}

pub fn after_a_saved_visit(scene: fn()) {
  in_office(() => {
    first = visit_with(two_switches())
    expect first.exit_code == 0 and not first.kept_record
    scene()
  })
}

// Each switch hears only the router, so nothing in the tables is a gap.
pub fn hearing_only_router(switches: [Listed]) -> Script {
  Script {
    ..two_switches(),
    switches,
    tables: Map.of(switches, each => (each.id, List.filled(1, row(gateway.mac, "1")))),
  }
}

// ## Finding a device in a report

// What the lists of devices say of where this one is.
pub fn place_of(host: Host, run: Visited) -> Text {
  rest = run.report.cut_text("{host.mac}  -  ").1 else panic("it's listed")
  copy rest.lines()[0]
}

// The lines that name it.
pub fn about(host: Host, lines: [Text]) -> List<Text> {
  lines.filter(line => line.contains(host.mac))
}
