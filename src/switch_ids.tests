// These tests run the real main once a day, while the controller gives the switches other ids.
import random
import server/scenarios { Peers, move_clock, write_file }
import ./hosts { about, core, lab, nas, numbered, office, pc, random_hosts, sales, spare_mac }
import ./older_records { record_before_addresses, record_with_rosters }
import ./scripted { Listed, Scripted, briefly, changes_in, day, on_january_2, visit_with }

with scenarios
with Peers = Scripted()

test "a new id is no change, for devices that are kept too, and hides no gap" {
  at_first = [nas.on(core, 2), pc.on(sales, 3)]
  at_last = [nas.on(core, 2), pc.on(sales, 4)]
  on_january_2(() => {
    _ = day(office(at_first), briefly)
    expect day(office(at_first, numbered(["2", "1"])), briefly) == ["none"]
    expect day(office([pc.on(sales, 3)]), briefly)
      == ["Not heard this time: nas (02:00:00:00:00:02): was Core socket 2"]
    expect day(office(at_last, numbered(["3", "4"])), briefly) == [
      "Back: nas (02:00:00:00:00:02): Core socket 2 (last heard 2027-01-03)",
      "Moved: pc (02:00:00:00:00:03): was Sales socket 3; now Sales socket 4",
    ]

    var switches = numbered(["4", "3"])
    switches[sales].online = false
    run = visit_with(office(at_last, switches), briefly)
    expect run.exit_code == 1 and run.kept_record
    expect changes_in(run).filter(line => is_about_a_switch(line)) == ["Switch now offline: Sales"]
  })
}

fn is_about_a_switch(line: Str) -> Bool {
  line.starts_with("Switch") or line.starts_with("New switch") or line.starts_with("Renamed switch")
}

test "a new id is no new name, for switches that have none or the same" {
  name: Text? = each(none, "Switch")
  visits = [["1", "2"], ["2", "3"]].map(ids => numbered(ids).map(each => Listed { ..each, name }))
  on_january_2(() => {
    _ = day(office([pc.on(sales, 3)], visits[0]))
    expect day(office([pc.on(sales, 3)], visits[1])) == ["none"]
  })
}

test "all zeros doesn't make two switches the same" {
  var before = numbered(["1", "2"]), now = numbered(["2", "1"])
  before[core].macs.push("00:00:00:00:00:00")
  now[sales].macs.push("00:00:00:00:00:00")
  on_january_2(() => {
    _ = day(office([], before))
    expect day(office([], now)) == ["none"]
  })
}

test "a device that moves to the socket that has its old one's id and number has moved" {
  on_january_2(() => {
    _ = day(office([nas.on(core, 2)]))
    expect day(office([nas.on(sales, 2)], numbered(["2", "1"])))
      == ["Moved: nas (02:00:00:00:00:02): was Core socket 2; now Sales socket 2"]
  })
}

const pc_back = "Back: pc (02:00:00:00:00:03): Sales socket 3 (last heard 2027-01-02)"

// A switch with another address is in Sales's place.
fn with_sales_replaced(ids: [Str]) -> List<Listed> {
  var switches = numbered(ids)
  switches[sales].macs = [spare_mac]
  switches
}

test "a kept device is back on a switch that was away, whichever had its id meanwhile" {
  meanwhile = each(office([], numbered(["2"])), office([], with_sales_replaced(["1", "2"])))

  on_january_2(() => {
    _ = day(office([pc.on(sales, 3)]))
    _ = day(meanwhile)
    expect about(pc, day(office([pc.on(sales, 3)], numbered(["1", "3", "2"])))) == [pc_back]
  })
}

test "a kept device is back on a switch that replaced its own, and then got another id" {
  on_january_2(() => {
    _ = day(office([pc.on(sales, 3)]))
    _ = day(office([], with_sales_replaced(["1", "2"])))
    expect day(office([pc.on(sales, 3)], with_sales_replaced(["2", "1"]))) == [pc_back]
  })
}

test "a switch that the record knows isn't taken for a kept device's by its new id" {
  var without_sales = office([pc.on(lab, 3)], numbered(["1", "3", "2"]))
  _ = without_sales.switches.remove(sales)
  on_january_2(() => {
    _ = day(office([pc.on(sales, 3)]))
    _ = day(office([], numbered(["1", "2", "3"])))
    expect about(pc, day(without_sales)) == [
      "Perhaps moved: pc (02:00:00:00:00:03): was Sales socket 3; now Lab socket 3 (last heard 2027-01-02)",
    ]
  })
}

test "a record with no address for each switch goes by ids, and after that its kept devices follow their switches" {
  on_january_2(() => {
    write_file("last-visit.json", record_before_addresses)
    move_clock(48h)
    expect day(office([pc.on(sales, 3)])) == ["none"]
    expect day(office([pc.on(sales, 3)], numbered(["3", "1"]))) == ["none"]
    expect day(office([nas.on(core, 2), pc.on(sales, 3)], numbered(["2", "1"])))
      == ["Back: nas (02:00:00:00:00:02): Core socket 2 (last heard 2027-01-02)"]
  })
}

test "a kept device and a remembered place follow their switches through two changes of id" {
  on_january_2(() => {
    write_file("last-visit.json", record_with_rosters)
    move_clock(48h)
    run = visit_with(office([nas.on(sales, 4), pc.on(core, 2)], numbered(["3", "4"])), briefly)
    expect run.exit_code == 0 and not run.kept_record
    expect run.report.contains("\nChanges since 2027-01-03\n")
      and changes_in(run) == [
        "Moved: nas (02:00:00:00:00:02): was Sales socket 3; now Sales socket 4 (last located 2027-01-02)",
        "Back: pc (02:00:00:00:00:03): Core socket 2 (last heard 2027-01-02)",
      ]
  })
}

// Lab may not be there, and it or Sales may be offline. Any may also give an address that doesn't
// tell switches apart.
fn random_switches(edit rng: random.Rng) -> List<Listed> {
  var switches = numbered(["1", "2", "3"][..rng.between(2, 3)])
  for at, edit switch in switches {
    switch.online = at == core or rng.chance(0.8)
    if rng.chance(0.3) { switch.macs.push("00:00:00:00:00:00") }
  }

  if rng.chance(0.3) {
    for edit switch in switches[..2] { switch.macs.push("00:00:5e:00:01:01") }
  }

  switches
}

test "over any week, each visit is the same whatever ids the controller gives" (seed: u32) {
  var rng = random.new(seed), ids: List<Text> = ["1", "2", "3", "4"]
  on_january_2(() => {
    for _ in 0..7 {
      switches = random_switches(edit rng)
      hosts = random_hosts(edit rng, switches.size)
      rng.shuffle(edit ids)
      renumbered = List.filled_by(switches.size, at => Listed { ..switches[at], id: ids[at] })
      arguments = "--rounds 1 --save {["complete", "always"][rng.below(2)]}"
      expect visit_with(office(hosts, renumbered), "{arguments} --visit renumbered.json")
        == visit_with(office(hosts, switches), "{arguments} --visit steady.json")
      move_clock(24h)
    }
  })
}
