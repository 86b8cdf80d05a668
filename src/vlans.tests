// These tests run the real main on an address that's in two places at once.
import server/scenarios { Peers, move_clock }
import ./hosts { nas, office, place_of }
import ./scripted { Script, Scripted, briefly, changes_in, on_january_2, row, visit_with }

with scenarios
with Peers = Scripted()

// nas is on Core socket 2 and Sales socket 3, and was last heard on each so many seconds ago.
fn on_two_vlans(core_age: Str, sales_age: Str) -> Script {
  var script = office([])
  script.tables["1"].append([row(nas.mac, "2", core_age), row(nas.mac, "5", sales_age)])
  script.tables["2"].append([row(nas.mac, "8", core_age), row(nas.mac, "3", sales_age)])
  script
}

test "an address that's listed on two sockets at once may be on either switch, and hasn't moved" {
  scripts = [on_two_vlans("20", "0"), on_two_vlans("0", "20")]
  on_january_2(() => {
    for at, script in scripts {
      run = visit_with(script, briefly)
      place = place_of(nas, run)
      expect place.starts_with("perhaps ") and not place.contains("moved")
      expect place.contains("Core socket 2") and place.contains("Sales socket 3")
      expect run.exit_code == 0 and changes_in(run) == if at == 0 { [] } else { ["none"] }
      move_clock(24h)
    }
  })
}
