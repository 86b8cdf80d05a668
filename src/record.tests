// These tests run the real main on an office whose answers are given item by item, so that any of
// them can be odd. They look at what becomes of the record.
import random
import server/scenarios { Behavior, Peers, set_peer_behavior, write_file }
import ./hosts {
  Host, core, gateway, listed, office, pc, sales, spare_mac, switch_mac, two_switches,
}
import ./scripted { Listed, Script, Scripted, expect_stop, in_office, lease, row, visit_with }

with scenarios
with Peers = Scripted()

fn after_a_saved_visit(scene: fn()) {
  in_office(() => {
    first = visit_with(two_switches())
    expect first.exit_code == 0 and not first.kept_record
    scene()
  })
}

// ## Another office's record

pub const another_office = "The record has none of these switches, so it may be another office's. "
  + "Name this office's with --visit."

test "another office replaces the record only if that's asked for" {
  after_a_saved_visit(() => {
    var script = two_switches()
    script.switches = [Listed { id: "Core", macs: [spare_mac] }]
    script.router = "02:00:00:00:00:09"
    script.tables["Core"] = [row(script.router, "1"), row(pc.mac, "2")]
    run = visit_with(script)
    expect run.warnings == [another_office] and run.exit_code == 1 and run.kept_record
    expect run.report.contains("Switch no longer listed: Sales\n")

    forced = visit_with(script, "--save always")
    expect forced.exit_code == 1 and not forced.kept_record
    expect visit_with(script).exit_code == 0
  })
}

test "an office with one switch swapped is still the same office" {
  after_a_saved_visit(() => {
    run = visit_with(two_switches(listed(1) + [Listed { id: "New", macs: [spare_mac] }]))
    expect run.warnings == [] and run.exit_code == 0 and not run.kept_record
  })
}

// There are few ids and addresses, so that two lists often have some in common, and two switches
// often share an address. At least one switch is online.
fn random_listing(edit rng: random.Rng) -> List<Listed> {
  var ids: List<Text> = ["a", "b", "c", "d"]
  rng.shuffle(edit ids)
  var switches = ids[..rng.between(1, 3)].map(id => Listed {
    id,
    macs: List.filled_by(rng.below(3), _ => "02:00:00:01:00:0{rng.below(5)}"),
    online: rng.chance(0.4),
  })

  switches[0].online = true
  rng.shuffle(edit switches)
  switches
}

// Each switch hears only the router, so nothing in the tables is a gap.
fn script_of(switches: [Listed]) -> Script {
  Script {
    ..two_switches(),
    switches,
    tables: Map.of(switches, each => (each.id, List.filled(1, row(gateway.mac, "1")))),
  }
}

fn have_a_switch_in_common(before: [Listed], now: [Listed]) -> Bool {
  by_id = before.all(each => each.macs.is_empty()) or now.all(each => each.macs.is_empty())
  before.any(a => now.any(b => if by_id { a.id == b.id } else { a.macs.any(x => b.macs.has(x)) }))
}

// Those of `others` that have an address of this switch, which no second switch has on either side.
fn address_matches(switch: Listed, own: [Listed], others: [Listed]) -> List<Listed> {
  macs = switch.macs.filter(mac => {
    own.count(each => each.macs.has(mac)) == 1 and others.count(each => each.macs.has(mac)) == 1
  })

  others.filter(other => macs.any(mac => other.macs.has(mac)))
}

fn are_paired(a: Listed, b: Listed, before: [Listed], now: [Listed]) -> Bool {
  address_matches(a, before, now) == [b] and address_matches(b, now, before) == [a]
}

fn are_same(a: Listed, b: Listed, before: [Listed], now: [Listed]) -> Bool {
  is_either_paired = now.any(each => are_paired(a, each, before, now))
    or before.any(each => are_paired(each, b, before, now))
  if is_either_paired { are_paired(a, b, before, now) } else { a.id == b.id }
}

test "whatever the controller lists at two visits, the record is kept just when it should be" (
  seed: u32,
) {
  var rng = random.new(seed)
  before = random_listing(edit rng)
  now = random_listing(edit rng)
  in_office(() => {
    expect visit_with(script_of(before), "--rounds 1").exit_code == 0
    run = visit_with(script_of(now))
    is_elsewhere = not have_a_switch_in_common(before, now)
    expect run.warnings.has(another_office) == is_elsewhere

    is_gap = is_elsewhere
      or before.any(a => a.online and now.any(b => are_same(a, b, before, now) and not b.online))
    expect run.kept_record == is_gap and run.exit_code == if is_gap { 1 } else { 0 }

    for b in now {
      expect run.report.contains("New switch: {b.id}\n")
        == not before.any(a => are_same(a, b, before, now))
    }

    for a in before {
      expect run.report.contains("no longer listed: {a.id}\n")
        == not now.any(b => are_same(a, b, before, now))
    }

    // None of them has a name.
    expect not run.report.contains("Renamed")
  })
}

// ## Rows that can't be understood

const unchanged = "Changes since 2027-03-01\n  none\n"

test "a switch's own address and a multicast one are passed over, whatever their port or age" {
  after_a_saved_visit(() => {
    var script = two_switches()
    plain = visit_with(script)
    script.tables["Core"] =
      [row(switch_mac(core), `"CPU"`), row("01:80:c2:00:00:00", "1", "-1")] + script.tables["Core"]
    run = visit_with(script)
    expect run.report == plain.report and run.report.ends_with(unchanged)
    expect run.warnings == [] and run.exit_code == 0
  })
}

const nas_in_doubt = """
  Switches
    Core (02:00:00:01:00:00)
    └─ socket 5 ── socket 8 of Sales (02:00:00:01:00:01)

  Devices
    gateway  02:00:00:00:00:01  -  Core socket 1
    pc       02:00:00:00:00:03  -  Sales socket 4

  Devices that couldn't be located
    nas  02:00:00:00:00:02  -  perhaps Core socket 2 or an unlisted switch on Core socket 2


  """

test "any other odd row is skipped, and nothing is put straight on its socket" {
  after_a_saved_visit(() => {
    var script = two_switches()
    script.tables["Core"] = [`{"mac": "", "port": 2}`] + script.tables["Core"]
    run = visit_with(script)
    expect run.report == nas_in_doubt + unchanged
    expect run.warnings is [only] and only.starts_with("The table of Core was never read in full: ")
    expect run.exit_code == 1 and run.kept_record
  })
}

// ## Leases that can't be understood

test "an odd lease is skipped and counted, and isn't a gap" {
  after_a_saved_visit(() => {
    var script = two_switches()
    plain = visit_with(script)
    script.leases.insert(0, lease("", "nobody"))
    if each(false, true) {
      script.tables["Core"] = [row(switch_mac(core), `"CPU"`), row("01:80:c2:00:00:00", "1", "-1")]
        + script.tables["Core"]
    }

    run = visit_with(script)
    expect run.report == plain.report and run.report.ends_with(unchanged)
    expect run.warnings == ["Skipped 1 lease that couldn't be understood."]
    expect run.exit_code == 0 and not run.kept_record

    script.tables["Core"].insert(0, `{"mac": "", "port": 2}`)
    worse = visit_with(script)
    expect worse.report == nas_in_doubt + unchanged and worse.exit_code == 1 and worse.kept_record
    expect worse.warnings.size == 2 and worse.warnings.has(run.warnings[0])
  })
}

test "a page of leases that isn't a list is still a gap" {
  after_a_saved_visit(() => {
    body = each(`{"items": {"mac": ""}}`, `{"items": null}`, "[]")
    set_peer_behavior("router", Behavior { path: "/leases", body })
    run = visit_with(two_switches())
    expect run.warnings is [only] and only.starts_with("Names are missing")
    expect run.exit_code == 1 and run.kept_record
  })
}

const odd_leases: List<Text> = [
  `{"mac": "", "name": "wrong"}`,
  `{"name": "wrong"}`,
  `{"mac": null}`,
  `{"mac": "02:00:00:00:00:02", "name": 7}`,
  `{"mac": "02:00:00:00:00:03", "name": "wrong", "ip": []}`,
  "null",
  `"lease"`,
]

test "odd leases of any kind, anywhere, cost no name" (seed: u32) {
  var rng = random.new(seed), script = two_switches()
  count = rng.between(2, 6)
  for _ in 0..count {
    script.leases.insert(rng.below(script.leases.size + 1), odd_leases[rng.below(odd_leases.size)])
  }

  in_office(() => {
    plain = visit_with(two_switches(), "--save no")
    run = visit_with(script)
    expect run.report == plain.report and run.exit_code == 0
    expect run.warnings == ["Skipped {count} leases that couldn't be understood."]
  })
}

// ## An offline switch

const is_offline = "is offline, so it's treated as if it weren't listed."
const not_heard = "It wasn't heard, so a device that's shown on a socket may really be behind it."

fn with_sales_offline() -> Script {
  var switches = listed(2)
  switches[sales].online = false
  two_switches(switches)
}

test "a switch that has gone offline is a gap, until the record has it offline too" {
  after_a_saved_visit(() => {
    var script = with_sales_offline()
    script.forget("Core", switch_mac(sales))
    run = visit_with(script)
    expect run.report.contains("pc       {pc.mac}  -  Core socket 5\n")
    expect run.exit_code == 1 and run.kept_record
    expect run.warnings == ["Sales {is_offline} {not_heard}"]

    expect not visit_with(script, "--save always").kept_record
    next = visit_with(script)
    expect next.warnings == run.warnings and next.exit_code == 0
  })
}

test "it's a gap even if it's heard, but then no device seems to be on its cable" {
  after_a_saved_visit(() => {
    run = visit_with(with_sales_offline())
    expect run.report.contains("pc       {pc.mac}  -  the unlisted switch on Core socket 5\n")
    expect run.warnings == ["Sales {is_offline}"] and run.exit_code == 1 and run.kept_record
  })
}

test "each offline switch is said to be unheard, unless an address that's only its own was heard" (
  seed: u32,
) {
  var rng = random.new(seed)
  switches = random_listing(edit rng)
  offline = switches.filter(each => not each.online)
  heard = offline.flat_map(each => each.macs).filter(_ => rng.chance(0.5))
  var script = script_of(switches)
  for switch in switches {
    script.tables[switch.id].append(heard.map(mac => row(mac, "3")))
  }

  in_office(() => {
    expect visit_with(script).warnings.filter(line => line.contains("offline"))
      == offline.map(switch => {
        is_heard = heard.any(mac => switches.filter(each => each.macs.has(mac)) == [switch])
        "{switch.id} {is_offline}" + if is_heard { "" } else { " {not_heard}" }
      })
  })
}

// ## A useless table

test "a table with only its switch's own address is empty" {
  after_a_saved_visit(() => {
    var script = two_switches()
    script.tables["Sales"] = [row(switch_mac(sales), "0")]
    run = visit_with(script)
    expect run.warnings == ["The table of Sales was empty."]
    expect run.exit_code == 1 and run.kept_record
  })
}

test "a table is empty just when it has no address but its switch's own, or no device's" (
  seed: u32,
) {
  var rng = random.new(seed), script = two_switches()
  virtual = "00:00:5e:00:01:01"
  script.switches[core].macs.push(virtual)
  script.switches[sales].macs.append([spare_mac, virtual])

  var rows = List<Text>()
  for _ in 0..rng.below(5) {
    mac = [
      switch_mac(sales),
      spare_mac,
      virtual,
      "ff:ff:ff:ff:ff:ff",
      "01:00:5e:00:00:01",
    ][rng.below(5)]
    rows.push(row(mac, ["0", "8", `"CPU"`][rng.below(3)], ["0", "-1"][rng.below(2)]))
  }

  if rng.chance(0.3) { rows.push(row("00:00:00:00:00:00", "8")) }
  is_empty = rng.chance(0.5)
  if not is_empty {
    rows.insert(rng.below(rows.size + 1), row([switch_mac(core), pc.mac][rng.below(2)], "8"))
  }

  script.tables["Sales"] = rows
  in_office(() => {
    run = visit_with(script)
    expect run.warnings.has("The table of Sales was empty.") == is_empty
    expect run.kept_record == is_empty and run.exit_code == if is_empty { 1 } else { 0 }
  })
}
