// These tests run the real main once a day, and look at what's said to have moved.
import json
import server/scenarios { Peers, move_clock }
import ./scripted {
  Script, Scripted, Visited, changes_in, core, gateway, lease, nas, on_january_2, pc, row,
  visit_with,
}

with scenarios
with Peers = Scripted()

// ## The office

const sales = "02:00:00:01:00:01"
const briefly = "--pause 2s"

// A switch as the controller lists it.
data Listed { id: Text, name: Text?, macs: List<Text>, online: Bool = true }
Listed is json.Json

const core_switch = Listed { id: "1", name: "Core", macs: [core] }
const sales_switch = Listed { id: "2", name: "Sales", macs: [sales] }

// Core's socket 5 is cabled to Sales's socket 8, so those are where each hears the other's devices.
data Host { mac: Text, core: Int? = 5, sales: Int? = 8 }

fn office(hosts: [Host], first: Listed = core_switch, second: Listed = sales_switch) -> Script {
  all = [Host { mac: gateway, core: 1 }] + hosts
  var tables = Map<Text, List<Text>>()
  tables[first.id] = [row(sales, "5")] + all.filter_map(host => row(host.mac, "{try host.core}"))
  tables[second.id] = [row(core, "8")] + all.filter_map(host => row(host.mac, "{try host.sales}"))
  Script {
    switches: [json.encode(first), json.encode(second)],
    tables,
    router: gateway,
    leases: [lease(gateway, "gateway"), lease(nas, "nas"), lease(pc, "pc")],
  }
}

// What the lists of devices say of where this one is.
fn place_of(mac: Str, run: Visited) -> Text {
  rest = run.report.cut_text("{mac}  -  ").1 else panic("it's listed")
  copy rest.lines()[0]
}

// ## An address on two VLANs

// nas is on Core socket 2 and Sales socket 3, and was last heard on each so many seconds ago.
fn on_two_vlans(core_age: Str, sales_age: Str) -> Script {
  var script = office([])
  script.tables["1"].append([row(nas, "2", core_age), row(nas, "5", sales_age)])
  script.tables["2"].append([row(nas, "8", core_age), row(nas, "3", sales_age)])
  script
}

test "an address that's listed on two sockets at once may be on either switch, and hasn't moved" {
  scripts = [on_two_vlans("20", "0"), on_two_vlans("0", "20")]
  on_january_2(() => {
    for at, script in scripts {
      run = visit_with(script, briefly)
      place = place_of(nas, run)
      expect place.starts_with("perhaps ") and not place.contains("moved")
      expect place.contains("Core socket 2") and place.contains("Sales socket 3")
      expect run.exit_code == 0 and changes_in(run) == if at == 0 { [] } else { ["none"] }
      move_clock(24h)
    }
  })
}
