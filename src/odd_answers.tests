// These tests run the real main on tables and leases that it can't use, in whole or in part.
import random
import server/scenarios { Behavior, Peers, set_peer_behavior }
import ./hosts { after_a_saved_visit, core, pc, sales, spare_mac, switch_mac, two_switches }
import ./scripted { Scripted, in_office, lease, row, visit_with }

with scenarios
with Peers = Scripted()

// ## Rows that can't be understood

const unchanged = "Changes since 2027-03-01\n  none\n"

test "a switch's own address and a multicast one are passed over, whatever their port or age" {
  after_a_saved_visit(() => {
    var script = two_switches()
    plain = visit_with(script)
    script.tables["Core"] =
      [row(switch_mac(core), `"CPU"`), row("01:80:c2:00:00:00", "1", "-1")] + script.tables["Core"]
    run = visit_with(script)
    expect run.report == plain.report and run.report.ends_with(unchanged)
    expect run.warnings == [] and run.exit_code == 0
  })
}

const nas_in_doubt = """
  Switches
    Core (02:00:00:01:00:00)
    └─ socket 5 ── socket 8 of Sales (02:00:00:01:00:01)

  Devices
    gateway  02:00:00:00:00:01  -  Core socket 1
    pc       02:00:00:00:00:03  -  Sales socket 4

  Devices that couldn't be located
    nas  02:00:00:00:00:02  -  perhaps Core socket 2 or an unlisted switch on Core socket 2


  """

test "any other odd row is skipped, and nothing is put straight on its socket" {
  after_a_saved_visit(() => {
    var script = two_switches()
    script.tables["Core"] = [`{"mac": "", "port": 2}`] + script.tables["Core"]
    run = visit_with(script)
    expect run.report == nas_in_doubt + unchanged
    expect run.warnings is [only] and only.starts_with("The table of Core was never read in full: ")
    expect run.exit_code == 1 and run.kept_record
  })
}

// ## A useless table

test "a table with only its switch's own address is empty" {
  after_a_saved_visit(() => {
    var script = two_switches()
    script.tables["Sales"] = [row(switch_mac(sales), "0")]
    run = visit_with(script)
    expect run.warnings == ["The table of Sales was empty."]
    expect run.exit_code == 1 and run.kept_record
  })
}

test "a table is empty just when it has no address but its switch's own, or no device's" (
  seed: u32,
) {
  var rng = random.new(seed), script = two_switches()
  virtual = "00:00:5e:00:01:01"
  script.switches[core].macs.push(virtual)
  script.switches[sales].macs.append([spare_mac, virtual])

  var rows = List<Text>()
  for _ in 0..rng.below(5) {
    mac = [
      switch_mac(sales),
      spare_mac,
      virtual,
      "ff:ff:ff:ff:ff:ff",
      "01:00:5e:00:00:01",
    ][rng.below(5)]
    rows.push(row(mac, ["0", "8", `"CPU"`][rng.below(3)], ["0", "-1"][rng.below(2)]))
  }

  if rng.chance(0.3) { rows.push(row("00:00:00:00:00:00", "8")) }
  is_empty = rng.chance(0.5)
  if not is_empty {
    rows.insert(rng.below(rows.size + 1), row([switch_mac(core), pc.mac][rng.below(2)], "8"))
  }

  script.tables["Sales"] = rows
  in_office(() => {
    run = visit_with(script)
    expect run.warnings.has("The table of Sales was empty.") == is_empty
    expect run.kept_record == is_empty and run.exit_code == if is_empty { 1 } else { 0 }
  })
}

// ## Leases that can't be understood

test "an odd lease is skipped and counted, and isn't a gap" {
  after_a_saved_visit(() => {
    var script = two_switches()
    plain = visit_with(script)
    script.leases.insert(0, lease("", "nobody"))
    if each(false, true) {
      script.tables["Core"] = [row(switch_mac(core), `"CPU"`), row("01:80:c2:00:00:00", "1", "-1")]
        + script.tables["Core"]
    }

    run = visit_with(script)
    expect run.report == plain.report and run.report.ends_with(unchanged)
    expect run.warnings == ["Skipped 1 lease that couldn't be understood."]
    expect run.exit_code == 0 and not run.kept_record

    script.tables["Core"].insert(0, `{"mac": "", "port": 2}`)
    worse = visit_with(script)
    expect worse.report == nas_in_doubt + unchanged and worse.exit_code == 1 and worse.kept_record
    expect worse.warnings.size == 2 and worse.warnings.has(run.warnings[0])
  })
}

test "a page of leases that isn't a list is still a gap" {
  after_a_saved_visit(() => {
    body = each(`{"items": {"mac": ""}}`, `{"items": null}`, "[]")
    set_peer_behavior("router", Behavior { path: "/leases", body })
    run = visit_with(two_switches())
    expect run.warnings is [only] and only.starts_with("Names are missing")
    expect run.exit_code == 1 and run.kept_record
  })
}

const odd_leases: List<Text> = [
  `{"mac": "", "name": "wrong"}`,
  `{"name": "wrong"}`,
  `{"mac": null}`,
  `{"mac": "02:00:00:00:00:02", "name": 7}`,
  `{"mac": "02:00:00:00:00:03", "name": "wrong", "ip": []}`,
  "null",
  `"lease"`,
]

test "odd leases of any kind, anywhere, cost no name" (seed: u32) {
  var rng = random.new(seed), script = two_switches()
  count = rng.between(2, 6)
  for _ in 0..count {
    script.leases.insert(rng.below(script.leases.size + 1), odd_leases[rng.below(odd_leases.size)])
  }

  in_office(() => {
    plain = visit_with(two_switches(), "--save no")
    run = visit_with(script)
    expect run.report == plain.report and run.exit_code == 0
    expect run.warnings == ["Skipped {count} leases that couldn't be understood."]
  })
}
