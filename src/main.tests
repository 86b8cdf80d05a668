// These tests run the real main against a fake controller and router, on a simulated clock.
import tasks
import server/scenarios {
  Behavior, Peers, checkpoint, run_command, set_peer, set_peer_behavior, read_file, write_file,
  start_command,
}
import ./hosts {
  Host, core, gateway, listed, nas, numbered, office, sales, spare_mac, switch_mac, with_changes,
}
import ./older_records { first_shop_record }
import ./scripted {
  Listed, Script, Scripted, changes_in, expect_stop, row, visit_with, with_tokens,
}

with scenarios
with Peers = Scripted()

// ## A shop with one of everything

const shop_router = Host { ..gateway, ip: "10.0.0.1" }
const quiet_nas = Host { ..nas, ip: "10.0.0.2", is_quiet: true }

const till = Host {
  mac: "02:00:00:00:00:12",
  name: "till",
  ip: "10.0.0.12",
  switch: sales,
  port: 3,
}

const nameless = Host { mac: "02:00:00:00:00:13", switch: sales, port: 3 }

const laptop = Host {
  mac: "02:00:00:00:00:14",
  name: "laptop",
  ip: "10.0.0.14",
  switch: sales,
  port: 4,
}

const printer = Host {
  mac: "02:00:00:00:00:15",
  name: "printer",
  ip: "10.0.0.15",
  switch: sales,
  port: 6,
  is_quiet: true,
}

// Sales doesn't hear Core's own address, so it takes the router's to show the way there.
fn shop(changed: [Host] = [], switches: [Listed] = numbered(["core", "sales"])) -> Script {
  var script = office(
    with_changes([shop_router, quiet_nas, till, nameless, laptop, printer], changed),
    switches,
  )
  script.forget("sales", switch_mac(core))
  script
}

fn in_shop(scene: fn()) {
  Peers.follow(shop())
  with_tokens(scene)
}

// ## One visit

const wiring = """
  Switches
    Core (02:00:00:01:00:00)
    └─ socket 5 ── socket 8 of Sales (02:00:00:01:00:01)
       └─ socket 3 ── PROBABLE UNLISTED SWITCH with 2 devices

  Devices
    gateway    02:00:00:00:00:01  10.0.0.1   Core socket 1
    nas        02:00:00:00:00:02  10.0.0.2   Core socket 2
    till       02:00:00:00:00:12  10.0.0.12  the unlisted switch on Sales socket 3
    (no name)  02:00:00:00:00:13  -          the unlisted switch on Sales socket 3
    laptop     02:00:00:00:00:14  10.0.0.14  Sales socket 4

  Devices that couldn't be located
    printer  02:00:00:00:00:15  10.0.0.15  perhaps an unlisted switch between Core socket 5 and Sales socket 8 or somewhere on Sales

  """

test "it prints the office's wiring" {
  in_shop(() => {
    run = run_command("")
    expect run.exit_code == 0 and run.stdout == wiring
    expect Peers.rounds_of("core") == 3 and not run.stderr.contains("-token")
  })
}

test "a laptop that moves is noticed, and changes no cable" {
  in_shop(() => {
    Peers.follow(Script { ..shop([laptop.on(core, 6)]), at_first: shop().tables })
    run = run_command("")
    expect run.exit_code == 0 and run.stdout.lines()[..5] == wiring.lines()[..5]
    expect run.stdout.contains("Core socket 6 (moved from Sales socket 4 during this visit)\n")
    expect run.stdout.count("02:00:00:00:00:14") == 1
  })
}

test "what's behind a switch that can't be read isn't put on the socket that leads to it" {
  in_shop(() => {
    set_peer_behavior("controller", Behavior { path: "/switches/sales", response: :status(500) })
    run = run_command("")
    expect run.exit_code == 1 and run.stdout.contains("The table of Sales was never read in full")
    expect run.stdout.contains("socket 5 ── an unknown socket of Sales")
    expect run.stdout.count("or somewhere on Sales\n") == 4
  })
}

test "without ages, a device is only evidence if the rounds span more than --ageing" {
  var script = shop([Host { ..printer.on(core, 5), is_quiet: false }])
  for _, edit rows in script.tables { rows = rows.map(each => each.replace(`, "age": 0`, "")) }
  in_shop(() => {
    Peers.follow(script)
    (options, is_evidence) =
      each(("", false), ("--ageing 65s", false), ("--ageing 55s", true), ("--pause 3m", true))
    run = run_command(options)
    expect run.exit_code == 0
    expect run.stdout.contains("socket 5 ── PROBABLE UNLISTED SWITCH with 1 device") == is_evidence
  })
}

test "an offline switch is named as a device, and isn't a gap" {
  var script = shop()
  script.switches[sales].online = false
  in_shop(() => {
    Peers.follow(script)
    run = run_command("")
    expect run.exit_code == 0 and run.stdout.contains("Sales is offline")
    expect run.stdout.contains(
      "Sales      02:00:00:01:00:01  -          the unlisted switch on Core socket 5\n"
    )
  })
}

test "an address that's given twice, or for two switches, is printed once" {
  var script = shop()
  script.switches[core].macs.push(each(switch_mac(core), spare_mac))
  script.switches[sales].macs.push(spare_mac)
  in_shop(() => {
    Peers.follow(script)
    run = run_command("")
    expect run.exit_code == 0
    for mac in [switch_mac(core), switch_mac(sales), spare_mac] {
      expect run.stdout.count(mac) == 1
    }
  })
}

test "a table that's always empty is a gap" {
  in_shop(() => {
    set_peer_behavior("controller", Behavior { path: "/switches/sales", body: `{"items": []}` })
    run = run_command("")
    expect run.exit_code == 1 and run.stdout.contains("The table of Sales was empty.")
  })
}

test "without the router, the wiring is printed without names" {
  in_shop(() => {
    set_peer("router", each(:down, :stall, :status(401)))
    run = run_command("")
    expect run.exit_code == 1 and run.stdout.contains("the router couldn't be read")
    expect run.stdout.contains("(no name)  02:00:00:00:00:14  -  Sales socket 4\n")
  })
}

test "without a list of switches, there's no report" {
  in_shop(() => {
    set_peer_behavior(
      "controller",
      each(
        Behavior { response: :status(401) },
        Behavior { response: :down },
        Behavior { body: "<html>" },
        Behavior { body: `{"items": [{"id": "spare", "online": false}]}` },
      ),
    )
    run = run_command("")
    expect run.exit_code == 3 and run.stdout == ""
  })
}

test "a bad option or setting is refused before anything is asked" {
  in_shop(() => {
    since = checkpoint()
    arguments =
      each("--rounds 0", "--pause=-1s", "ROUTER_URL=nonsense", "CONTROLLER_URL=http://192.0.2.1")
    expect run_command(arguments).exit_code == 2 and since.outgoing_calls("GET").is_empty()
  })
}

test "a bad option is refused before a damaged record is" {
  expect_stop([("last-visit.json", "my notes")], "--rounds 0", "at least 1")
}

// ## From one visit to the next

// The changes at a visit that gives no warning.
fn changes_at(script: Script, arguments: Str = "") -> List<Text> {
  run = visit_with(script, arguments)
  expect run.report.contains("\nChanges since 2027-03-01\n") and run.warnings == []
  changes_in(run)
}

const moved_nas = Host { ..quiet_nas, port: 3 }
const nas_moved = "Moved: nas (02:00:00:00:00:02): was Core socket 2; now Core socket 3"

test "the next visit lists what has changed" {
  var script =
    shop([moved_nas, Host { mac: "02:00:00:00:00:16", name: "phone", port: 4, is_quiet: true }])
  for id in ["core", "sales"] { script.forget(id, nameless.mac) }
  in_shop(() => {
    expect run_command("").stdout == wiring
    expect changes_at(shop()) == ["none"]
    expect changes_at(script) == [
      "No longer found: the probable unlisted switch on Sales socket 3",
      nas_moved,
      "New: phone (02:00:00:00:00:16): Core socket 4",
      "Not heard this time: 02:00:00:00:00:13: was the unlisted switch on Sales socket 3",
    ]
  })
}

test "a switch that goes offline and comes back isn't renamed, new or unheard" {
  var online = shop()
  online.switches[sales].name = "Core"
  var offline = copy online
  offline.switches[sales].online = false
  in_shop(() => {
    _ = visit_with(online)
    runs = [visit_with(offline), visit_with(online)]
    expect not (runs[0].report + runs[1].report).contains(each("Renamed", "New:", "Not heard"))
    expect runs[0].report.contains("Switch now offline: Core [sales]")
      and runs[0].warnings.any(line => line.contains("Core [sales] is offline"))
  })
}

test "a router that stops giving its own name isn't renamed" {
  in_shop(() => {
    _ = run_command("")
    expect changes_at(shop([Host { ..shop_router, name: none }])) == ["none"]
  })
}

test "each office can have its own record, and --save no leaves it alone" {
  in_shop(() => {
    expect run_command("--visit shop.json").exit_code == 0 and read_file("last-visit.json") is none
    for _ in 0..2 {
      expect changes_at(shop([moved_nas]), "--visit shop.json --save no") == [nas_moved]
    }
  })
}

test "a visit with gaps replaces the record only if that's asked for" {
  in_shop(() => {
    _ = run_command("")
    saved = read_file("last-visit.json")
    set_peer("router", :down)
    run = run_command("")
    expect run.exit_code == 1 and run.stderr.contains("wasn't saved")
    expect read_file("last-visit.json") == saved
    expect run_command("--save always").exit_code == 1 and read_file("last-visit.json") != saved
  })
}

test "tables that fit no tree don't replace the record" {
  in_shop(() => {
    _ = run_command("")
    saved = read_file("last-visit.json")

    // Core now hears Sales on a second socket.
    var script = shop()
    script.tables["core"].push(row(switch_mac(sales), "2"))
    Peers.follow(script)
    run = run_command("")
    expect run.exit_code == 1 and run.stdout.contains("No cables are drawn")
    expect read_file("last-visit.json") == saved
  })
}

test "a record from the first release is still compared" {
  in_shop(() => {
    write_file("last-visit.json", first_shop_record)
    expect changes_at(shop([moved_nas])) == [nas_moved]
  })
}

test "a run that can't start makes no record" {
  scenarios.run(main, autostart: false, () => {
    run = run_command("--save no")
    expect run.exit_code == 2 and run.stdout == "" and run.stderr.contains("CONTROLLER_URL")
    expect read_file("last-visit.json") is none
  })
}

test "a damaged record is left as it is" {
  in_shop(() => {
    write_file("last-visit.json", "my notes")
    expect run_command("").exit_code == 2 and read_file("last-visit.json") == "my notes"
  })
}

test "a visit whose report is lost isn't saved" {
  in_shop(() => {
    process = start_command("")
    process.close_output()
    expect process.wait_for_exit(5m) == 4 and read_file("last-visit.json") is none
  })
}

test "a record that can't be saved is reported" {
  in_shop(() => {
    run = run_command("--visit missing/shop.json")
    expect run.exit_code == 4 and run.stdout == wiring
  })
}

test "whatever fails during a visit, a change is reported by it or by the next" {
  in_shop(() => {
    _ = run_command("--rounds 2")
    script = shop([moved_nas])
    broken = simulate(() => visit_with(script, "--rounds 2"))
    next = visit_with(script, "--rounds 2")
    expect next.exit_code == 0
    expect (changes_in(next) == [nas_moved] and next.warnings == [])
      or changes_in(broken).any(line => line.contains("nas ("))
  })
}

test "two visits at once leave a whole record" {
  in_shop(() => {
    runs = simulate(only: [], () => tasks.map_index(2, _ => run_command("--rounds 2")))
    expect runs.all(run => run.exit_code == 0)
    expect changes_at(shop()) == ["none"]
  })
}
