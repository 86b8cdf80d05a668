// These tests run the real main on a socket that one laptop takes over from another.
import server/scenarios { Peers }
import ./hosts { Host, core, core_with, place_of }
import ./scripted { Script, Scripted, briefly, on_january_2, visit_with }

with scenarios
with Peers = Scripted()

const ann = Host { mac: "02:00:00:00:00:06", name: "anns-laptop", port: 4 }
const anns_vm = Host { mac: "02:00:00:00:00:07", port: 4 }
const bob = Host { mac: "02:00:00:00:00:08", name: "bobs-laptop", port: 4 }

// Core is the only switch, and has the first of these hosts in round 1.
fn changing(first: [Host], later: [Host]) -> Script {
  var script = core_with(later)
  script.at_first = core_with(first).tables
  script
}

test "a laptop that follows two others on a socket isn't located on their unlisted switch" {
  on_january_2(() => {
    run = visit_with(changing([ann, anns_vm], [bob]), briefly)
    expect place_of(bob, run) == "perhaps Core socket 4 or an unlisted switch on Core socket 4"
    expect place_of(ann, run) == "the unlisted switch on Core socket 4"
    expect run.report.contains("socket 4 ── PROBABLE UNLISTED SWITCH with 2 devices\n")
    expect run.exit_code == 0
  })
}

test "a laptop that two others follow on a socket hasn't moved from their unlisted switch" {
  script = changing([bob], [bob.on(core, 6), ann, anns_vm])
  on_january_2(() => {
    run = visit_with(script, briefly)
    expect place_of(bob, run) == "Core socket 6 (moved during this visit)" and run.exit_code == 0
  })
}
