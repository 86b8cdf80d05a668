// These tests run the real main against a fake controller and router, on a simulated clock.
import tasks
import server/scenarios {
  Behavior, FakeResponse, PeerRequest, Peers, checkpoint, peer_address, run_command, set_peer,
  set_peer_behavior, read_file, write_file, start_command,
}

with scenarios

// ## The fake office

// A device whose address is 02:00:00:00:00:`id`, with the ports that each switch hears it on.
data Host { id: Text, name: Text?, core: Int?, sales: Int? }

// Core's socket 5 has a cable to Sales's socket 8, and Sales's socket 3 has an unlisted switch.
const hosts: List<Host> = [
  Host { id: "02", name: none, core: 5, sales: none },
  Host { id: "10", name: "gateway", core: 1, sales: 8 },
  Host { id: "11", name: "nas", core: 2, sales: none },
  Host { id: "12", name: "till", core: 5, sales: 3 },
  Host { id: "13", name: none, core: 5, sales: 3 },
  Host { id: "14", name: "laptop", core: 5, sales: 4 },
  Host { id: "15", name: "printer", core: 5, sales: none },
]

// `rounds` counts the times that Core's table has been started. If `laptop_moves`, the laptop is on
// Core's socket 6 from the second round on.
shared type Services {
  hosts: List<Host> = hosts,
  laptop_moves: Bool = false,
  has_ages: Bool = true,
  is_sales_online: Bool = true,
  sales_name: Text = "Sales",
  core_macs: List<Text> = ["01"],
  sales_macs: List<Text> = ["02"],
  rounds: Int = 0,
}

Services is Peers {
  fn respond(edit self, request: PeerRequest) -> FakeResponse {
    expect request.route[0] == "GET"
    expect request.header("authorization") == "Bearer {request.peer}-token"
    match request.route[1..] {
      ["switches"] => page(request, [
        listing("core", "Core", @core_macs, true),
        listing("sales", @sales_name, @sales_macs, @is_sales_online),
      ])
      ["switches", switch, "addresses"] => {
        if switch == "core" and not request.query.has("cursor") { @rounds += 1 }
        if @laptop_moves and @rounds == 2 { @hosts[5] = Host { ..@hosts[5], core: 6, sales: 8 } }

        page(request, @hosts.filter_map(host => {
          port = try if switch == "core" { host.core } else { host.sales }
          age = if @has_ages { `, "age": 1` } else { "" }
          "\{\"mac\": \"02:00:00:00:00:{host.id}\", \"port\": {port}{age}\}"
        }))
      }
      ["status"] => FakeResponse { body: `{"mac": "02:00:00:00:00:10"}` }
      ["leases"] => page(request, @hosts.filter_map(host => {
        "\{\"mac\": \"0200000000{host.id}\", \"name\": \"{try host.name}\", \"ip\": \"10.0.0.{host.id}\"\}"
      }))
      else => FakeResponse { status: 404 }
    }
  }
}

fn Services.change_host(edit self, at: Size, take host: Host) { @hosts[at] = host }

fn Services.set_sales_online(edit self, is_online: Bool) { @is_sales_online = is_online }

fn Services.give_macs(edit self, take core: List<Text>, take sales: List<Text>) {
  @core_macs = core
  @sales_macs = sales
}

with Peers = Services {}

fn listing(id: Str, name: Str, macs: [Text], is_online: Bool) -> Text {
  quoted = macs.map(mac => "\"02:00:00:00:00:{mac}\"").join(", ")
  "\{\"id\": \"{id}\", \"name\": \"{name}\", \"macs\": [{quoted}], \"online\": {is_online}\}"
}

fn page(request: PeerRequest, items: [Text]) -> FakeResponse {
  from = (request.query.get("cursor") else "0").to_int() else return FakeResponse { status: 400 }
  next = if from + 3 < items.size { "\"{from + 3}\"" } else { "null" }
  FakeResponse {
    body: "\{\"items\": [{items[from..].first_items(3).join(",")}], \"next\": {next}\}",
  }
}

fn in_office(scene: fn()) {
  variables: [Str] = [
    "CONTROLLER_URL={peer_address("controller")}",
    "CONTROLLER_TOKEN=controller-token",
    "ROUTER_URL={peer_address("router")}",
    "ROUTER_TOKEN=router-token",
  ]
  scenarios.run(main, autostart: false, settings: variables, scene)
}

// ## One visit

const wiring = """
  Switches
    Core (02:00:00:00:00:01)
    └─ socket 5 ── socket 8 of Sales (02:00:00:00:00:02)
       └─ socket 3 ── PROBABLE UNLISTED SWITCH with 2 devices

  Devices
    gateway    02:00:00:00:00:10  10.0.0.10  Core socket 1
    nas        02:00:00:00:00:11  10.0.0.11  Core socket 2
    till       02:00:00:00:00:12  10.0.0.12  the unlisted switch on Sales socket 3
    (no name)  02:00:00:00:00:13  -          the unlisted switch on Sales socket 3
    laptop     02:00:00:00:00:14  10.0.0.14  Sales socket 4

  Devices that couldn't be located
    printer  02:00:00:00:00:15  10.0.0.15  perhaps an unlisted switch between Core socket 5 and Sales socket 8 or somewhere on Sales

  """

test "it prints the office's wiring" {
  in_office(() => {
    run = run_command("")
    expect run.exit_code == 0 and run.stdout == wiring
    expect Peers.rounds == 3 and not run.stderr.contains("-token")
  })
}

test "a laptop that moves is noticed, and changes no cable"
    with Peers = Services { laptop_moves: true } {
  in_office(() => {
    run = run_command("")
    expect run.exit_code == 0 and run.stdout.lines()[..5] == wiring.lines()[..5]
    expect run.stdout.contains("Core socket 6 (moved from Sales socket 4 during this visit)\n")
    expect run.stdout.count("02:00:00:00:00:14") == 1
  })
}

test "what's behind a switch that can't be read isn't put on the socket that leads to it" {
  in_office(() => {
    set_peer_behavior("controller", Behavior { path: "/switches/sales", response: :status(500) })
    run = run_command("")
    expect run.exit_code == 1 and run.stdout.contains("The table of Sales was never read in full")
    expect run.stdout.contains("socket 5 ── an unknown socket of Sales")
    expect run.stdout.count("or somewhere on Sales\n") == 4
  })
}

test "without ages, a device is only evidence if the rounds span more than --ageing"
    with Peers = Services { has_ages: false } {
  in_office(() => {
    Peers.change_host(6, Host { id: "15", name: "printer", core: 5, sales: 8 })
    (options, is_evidence) =
      each(("", false), ("--ageing 65s", false), ("--ageing 55s", true), ("--pause 3m", true))
    run = run_command(options)
    expect run.exit_code == 0
    expect run.stdout.contains("socket 5 ── PROBABLE UNLISTED SWITCH with 1 device") == is_evidence
  })
}

test "an offline switch is named as a device, and isn't a gap"
    with Peers = Services { is_sales_online: false } {
  in_office(() => {
    run = run_command("")
    expect run.exit_code == 0 and run.stdout.contains("Sales is offline")
    expect run.stdout.contains(
      "Sales      02:00:00:00:00:02  -          the unlisted switch on Core socket 5\n"
    )
  })
}

test "an address that's given twice, or for two switches, is printed once" {
  in_office(() => {
    Peers.give_macs(each(["01", "01"], ["01", "09"]), ["02", "09"])
    run = run_command("")
    expect run.exit_code == 0
    for id in ["01", "02", "09"] { expect run.stdout.count("02:00:00:00:00:{id}") == 1 }
  })
}

test "a table that's always empty is a gap" {
  in_office(() => {
    set_peer_behavior("controller", Behavior { path: "/switches/sales", body: `{"items": []}` })
    run = run_command("")
    expect run.exit_code == 1 and run.stdout.contains("The table of Sales was empty.")
  })
}

test "without the router, the wiring is printed without names" {
  in_office(() => {
    set_peer("router", each(:down, :stall, :status(401)))
    run = run_command("")
    expect run.exit_code == 1 and run.stdout.contains("the router couldn't be read")
    expect run.stdout.contains("(no name)  02:00:00:00:00:14  -  Sales socket 4\n")
  })
}

test "without a list of switches, there's no report" {
  in_office(() => {
    set_peer_behavior(
      "controller",
      each(
        Behavior { response: :status(401) },
        Behavior { response: :down },
        Behavior { body: "<html>" },
        Behavior { body: `{"items": [{"id": "spare", "online": false}]}` },
      ),
    )
    run = run_command("")
    expect run.exit_code == 3 and run.stdout == ""
  })
}

test "a bad option or setting is refused before anything is asked" {
  in_office(() => {
    since = checkpoint()
    arguments =
      each("--rounds 0", "--pause=-1s", "ROUTER_URL=nonsense", "CONTROLLER_URL=http://192.0.2.1")
    expect run_command(arguments).exit_code == 2 and since.outgoing_calls("GET").is_empty()
  })
}

// ## From one visit to the next

fn changes_in(report: Str) -> Str { report.cut_text("Changes since 2027-03-01\n").1 else "" }

fn move_the_nas() {
  Peers.change_host(2, Host { id: "11", name: "nas", core: 3, sales: none })
}

const nas_moved = "  Moved: nas (02:00:00:00:00:11): was Core socket 2; now Core socket 3\n"

test "the next visit lists what has changed" {
  in_office(() => {
    expect run_command("").stdout == wiring
    expect changes_in(run_command("").stdout) == "  none\n"

    move_the_nas()
    Peers.change_host(4, Host { id: "16", name: "phone", core: 4, sales: none })
    expect changes_in(run_command("").stdout)
      == "  No longer found: the probable unlisted switch on Sales socket 3\n"
        + nas_moved
        + "  New: phone (02:00:00:00:00:16): Core socket 4\n"
        + "  Not heard this time: 02:00:00:00:00:13: was the unlisted switch on Sales socket 3\n"
  })
}

test "a switch that goes offline and comes back isn't renamed, new or unheard"
    with Peers = Services { sales_name: "Core" } {
  in_office(() => {
    _ = run_command("")
    Peers.set_sales_online(false)
    offline = run_command("").stdout
    Peers.set_sales_online(true)
    expect not (offline + run_command("").stdout).contains(each("Renamed", "New:", "Not heard"))
    expect offline.contains("Switch now offline: Core [sales]")
      and offline.contains("Core [sales] is offline")
  })
}

test "a router that stops giving its own name isn't renamed" {
  in_office(() => {
    _ = run_command("")
    Peers.change_host(1, Host { ..hosts[1], name: none })
    expect changes_in(run_command("").stdout) == "  none\n"
  })
}

test "each office can have its own record, and --save no leaves it alone" {
  in_office(() => {
    expect run_command("--visit shop.json").exit_code == 0 and read_file("last-visit.json") is none
    move_the_nas()
    for _ in 0..2 {
      expect changes_in(run_command("--visit shop.json --save no").stdout) == nas_moved
    }
  })
}

test "a visit with gaps replaces the record only if that's asked for" {
  in_office(() => {
    _ = run_command("")
    saved = read_file("last-visit.json")
    set_peer("router", :down)
    run = run_command("")
    expect run.exit_code == 1 and run.stderr.contains("wasn't saved")
    expect read_file("last-visit.json") == saved
    expect run_command("--save always").exit_code == 1 and read_file("last-visit.json") != saved
  })
}

test "tables that fit no tree don't replace the record" {
  in_office(() => {
    _ = run_command("")
    saved = read_file("last-visit.json")

    // Core now hears Sales on a second socket.
    Peers.change_host(2, Host { id: "02", name: none, core: 2, sales: none })
    run = run_command("")
    expect run.exit_code == 1 and run.stdout.contains("No cables are drawn")
    expect read_file("last-visit.json") == saved
  })
}

test "a record from the first release is still compared" {
  in_office(() => {
    _ = run_command("")
    saved = read_file("last-visit.json") else panic("it was saved")
    (kept, some(_)) = saved.cut_text(`,"switch_macs"`) else panic("that's the last field")
    write_file(
      "last-visit.json",
      kept.replace(`"is_nameless":true,`, "").replace(`"is_nameless":false,`, "") + `}`,
    )
    move_the_nas()
    expect changes_in(run_command("").stdout) == nas_moved
  })
}

test "a damaged record is left as it is" {
  in_office(() => {
    write_file("last-visit.json", "my notes")
    expect run_command("").exit_code == 2 and read_file("last-visit.json") == "my notes"
  })
}

test "a visit whose report is lost isn't saved" {
  in_office(() => {
    process = start_command("")
    process.close_output()
    expect process.wait_for_exit(5m) == 4 and read_file("last-visit.json") is none
  })
}

test "a record that can't be saved is reported" {
  in_office(() => {
    run = run_command("--visit missing/shop.json")
    expect run.exit_code == 4 and run.stdout == wiring
  })
}

test "whatever fails during a visit, a change is reported by it or by the next" {
  in_office(() => {
    _ = run_command("--rounds 2")
    move_the_nas()
    broken = simulate(() => run_command("--rounds 2"))
    next = run_command("--rounds 2")
    expect next.exit_code == 0
    expect changes_in(next.stdout) == nas_moved or changes_in(broken.stdout).contains("nas (")
  })
}

test "two visits at once leave a whole record" {
  in_office(() => {
    runs = simulate(only: [], () => tasks.map_index(2, _ => run_command("--rounds 2")))
    expect runs.all(run => run.exit_code == 0)
    expect changes_in(run_command("").stdout) == "  none\n"
  })
}
