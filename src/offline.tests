// These tests run the real main on an office with a switch that's offline, or no longer listed.
import random
import server/scenarios { Peers }
import ./hosts {
  after_a_saved_visit, core, core_with, hearing_only_router, listed, nas, office, pc,
  random_listing, sales, switch_mac, two_switches,
}
import ./scripted { Script, Scripted, briefly, changes_in, day, in_office, row, visit_with }

with scenarios
with Peers = Scripted()

const is_offline = "is offline, so it's treated as if it weren't listed."
const not_heard = "It wasn't heard, so a device that's shown on a socket may really be behind it."

fn with_sales_offline() -> Script {
  var switches = listed(2)
  switches[sales].online = false
  two_switches(switches)
}

test "a switch that has gone offline is a gap, until the record has it offline too" {
  after_a_saved_visit(() => {
    var script = with_sales_offline()
    script.forget("Core", switch_mac(sales))
    run = visit_with(script)
    expect run.report.contains("pc       {pc.mac}  -  Core socket 5\n")
    expect run.exit_code == 1 and run.kept_record
    expect run.warnings == ["Sales {is_offline} {not_heard}"]

    expect not visit_with(script, "--save always").kept_record
    next = visit_with(script)
    expect next.warnings == run.warnings and next.exit_code == 0
  })
}

test "a newly offline switch is a gap even if it's heard, but then no device seems to be on its cable" {
  after_a_saved_visit(() => {
    run = visit_with(with_sales_offline())
    expect run.report.contains("pc       {pc.mac}  -  the unlisted switch on Core socket 5\n")
    expect run.warnings == ["Sales {is_offline}"] and run.exit_code == 1 and run.kept_record
  })
}

test "each offline switch is said to be unheard, unless an address that's only its own was heard" (
  seed: u32,
) {
  var rng = random.new(seed)
  switches = random_listing(edit rng)
  offline = switches.filter(each => not each.online)
  heard = offline.flat_map(each => each.macs).filter(_ => rng.chance(0.5))
  var script = hearing_only_router(switches)
  for switch in switches {
    script.tables[switch.id].append(heard.map(mac => row(mac, "3")))
  }

  in_office(() => {
    expect visit_with(script).warnings.filter(line => line.contains("offline"))
      == offline.map(switch => {
        is_heard = heard.any(mac => switches.filter(each => each.macs.has(mac)) == [switch])
        "{switch.id} {is_offline}" + if is_heard { "" } else { " {not_heard}" }
      })
  })
}

test "a switch that's no longer listed is a change, but no gap" {
  in_office(() => {
    _ = day(office([nas, pc.on(sales, 3)], listed(2)), briefly)
    run = visit_with(core_with([nas, pc.on(core, 5)]), briefly)
    expect run.exit_code == 0 and run.warnings == [] and not run.kept_record
    expect changes_in(run) == [
      "Switch no longer listed: Sales",
      "No longer found: the link between Core socket 5 and Sales socket 8",
      "Perhaps moved: pc (02:00:00:00:00:03): was Sales socket 3; now Core socket 5",
    ]
  })
}
