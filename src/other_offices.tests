// These tests run the real main with a record that may be another office's.
import random
import server/scenarios { Peers }
import ./hosts {
  after_a_saved_visit, hearing_only_router, listed, pc, random_listing, spare_mac, two_switches,
}
import ./scripted { Listed, Scripted, in_office, row, visit_with }

with scenarios
with Peers = Scripted()

pub const another_office = "The record has none of these switches, so it may be another office's. "
  + "Name this office's with --visit."

test "another office replaces the record only if that's asked for" {
  after_a_saved_visit(() => {
    var script = two_switches()
    script.switches = [Listed { id: "Core", macs: [spare_mac] }]
    script.router = "02:00:00:00:00:09"
    script.tables["Core"] = [row(script.router, "1"), row(pc.mac, "2")]
    run = visit_with(script)
    expect run.warnings == [another_office] and run.exit_code == 1 and run.kept_record
    expect run.report.contains("Switch no longer listed: Sales\n")

    forced = visit_with(script, "--save always")
    expect forced.exit_code == 1 and not forced.kept_record
    expect visit_with(script).exit_code == 0
  })
}

test "an office with one switch swapped is still the same office" {
  after_a_saved_visit(() => {
    run = visit_with(two_switches(listed(1) + [Listed { id: "New", macs: [spare_mac] }]))
    expect run.warnings == [] and run.exit_code == 0 and not run.kept_record
  })
}

fn have_a_switch_in_common(before: [Listed], now: [Listed]) -> Bool {
  by_id = before.all(each => each.macs.is_empty()) or now.all(each => each.macs.is_empty())
  before.any(a => now.any(b => if by_id { a.id == b.id } else { a.macs.any(x => b.macs.has(x)) }))
}

// Those of `others` that have an address of this switch, which no second switch has on either side.
fn address_matches(switch: Listed, own: [Listed], others: [Listed]) -> List<Listed> {
  macs = switch.macs.filter(mac => {
    own.count(each => each.macs.has(mac)) == 1 and others.count(each => each.macs.has(mac)) == 1
  })

  others.filter(other => macs.any(mac => other.macs.has(mac)))
}

fn are_paired(a: Listed, b: Listed, before: [Listed], now: [Listed]) -> Bool {
  address_matches(a, before, now) == [b] and address_matches(b, now, before) == [a]
}

fn are_same(a: Listed, b: Listed, before: [Listed], now: [Listed]) -> Bool {
  is_either_paired = now.any(each => are_paired(a, each, before, now))
    or before.any(each => are_paired(each, b, before, now))
  if is_either_paired { are_paired(a, b, before, now) } else { a.id == b.id }
}

test "whatever the controller lists at two visits, the record is kept just when it should be" (
  seed: u32,
) {
  var rng = random.new(seed)
  before = random_listing(edit rng)
  now = random_listing(edit rng)
  in_office(() => {
    expect visit_with(hearing_only_router(before), "--rounds 1").exit_code == 0
    run = visit_with(hearing_only_router(now))
    is_elsewhere = not have_a_switch_in_common(before, now)
    expect run.warnings.has(another_office) == is_elsewhere

    is_gap = is_elsewhere
      or before.any(a => a.online and now.any(b => are_same(a, b, before, now) and not b.online))
    expect run.kept_record == is_gap and run.exit_code == if is_gap { 1 } else { 0 }

    for b in now {
      expect run.report.contains("New switch: {b.id}\n")
        == not before.any(a => are_same(a, b, before, now))
    }

    for a in before {
      expect run.report.contains("no longer listed: {a.id}\n")
        == not now.any(b => are_same(a, b, before, now))
    }

    // None of them has a name.
    expect not run.report.contains("Renamed")
  })
}
