// Runs the real main on an office whose answers are given item by item.
import json
import server/scenarios {
  FakeResponse, PeerRequest, Peers, move_clock, peer_address, read_file, run_command, write_file,
}
import ./main

// A switch as the controller lists it.
pub data Listed { id: Text, name: Text? = none, macs: List<Text>, online: Bool = true }
pub Listed is json.Json

// `tables` has each switch's rows, by its id. Every round is alike, unless `at_first` has other
// rows for the first.
pub data Script {
  switches: List<Listed>,
  tables: Map<Text, List<Text>>,
  router: Text,
  leases: List<Text>,
  at_first: Map<Text, List<Text>> = Map(),
}

// Takes an address's rows out of the table of the switch with this id.
pub fn Script.forget(edit self, id: Str, mac: Str) {
  @tables[id].retain(each => not each.contains(mac))
}

// `rounds` counts the times that each table has been started.
pub shared type Scripted {
  script: Script = Script { switches: [], tables: Map(), router: "", leases: [] },
  rounds: Map<Text, Int> = Map(),
  needs_tokens: Bool = false,
}

pub fn Scripted.new() -> Scripted { Scripted {} }

pub Scripted is Peers {
  fn respond(edit self, request: PeerRequest) -> FakeResponse {
    expect request.route[0] == "GET"
    token: Text? = if @needs_tokens { "Bearer {request.peer}-token" } else { none }
    expect request.header("authorization") == token
    match request.route[1..] {
      ["switches"] => page(request, @script.switches.map(switch => json.encode(switch)))
      ["switches", id, "addresses"] => {
        if not request.query.has("cursor") { @rounds.increment(id) }
        is_first = @rounds[id] == 1 and @script.at_first.has(id)
        page(request, if is_first { @script.at_first[id] } else { @script.tables[id] })
      }
      ["status"] => FakeResponse { body: "\{\"mac\": \"{@script.router}\"\}" }
      ["leases"] => page(request, @script.leases)
      else => FakeResponse { status: 404 }
    }
  }
}

pub fn Scripted.follow(edit self, take script: Script) {
  @script = script
  @rounds = Map()
}

pub fn Scripted.rounds_of(self, id: Str) -> Int { @rounds[id] }

fn Scripted.require_tokens(edit self) { @needs_tokens = true }

with Peers = Scripted()

// Each page has two items.
fn page(request: PeerRequest, items: [Text]) -> FakeResponse {
  from = (request.query.get("cursor") else "0").to_int() else return FakeResponse { status: 400 }
  next = if from + 2 < items.size { "\"{from + 2}\"" } else { "null" }
  FakeResponse {
    body: "\{\"items\": [{items[from..].first_items(2).join(",")}], \"next\": {next}\}",
  }
}

// `port` and `age` are JSON, so they needn't be numbers.
pub fn row(mac: Str, port: Str, age: Str = "0") -> Text {
  "\{\"mac\": \"{mac}\", \"port\": {port}, \"age\": {age}\}"
}

// A router may spell addresses in its own way.
pub fn lease(mac: Str, name: Str, ip: Str? = none) -> Text {
  fields = json.object().put("mac", mac.replace(":", "")).put("name", name)
  if ip is some(given) { fields.put("ip", given).finish() } else { fields.finish() }
}

pub const briefly = "--pause 2s"

// What a visit gave, and whether it left the record as it was.
pub data Visited { exit_code: Int?, report: Text, warnings: List<Text>, kept_record: Bool }

pub fn visit_with(script: Script, arguments: Str = "") -> Visited {
  Peers.follow(script)
  saved = read_file("last-visit.json")
  run = run_command(arguments)
  (report, warnings) = run.stdout.cut_text("\nWarnings\n")
  Visited {
    exit_code: run.exit_code,
    report,
    warnings: (warnings else "").lines().map(line => copy line.trim()),
    kept_record: read_file("last-visit.json") == saved,
  }
}

pub fn in_office(scene: fn()) { with_settings([], scene) }

pub fn with_tokens(scene: fn()) {
  Peers.require_tokens()
  with_settings(["CONTROLLER_TOKEN=controller-token", "ROUTER_TOKEN=router-token"], scene)
}

fn with_settings(others: [Str], scene: fn()) {
  urls: [Str] = [
    "CONTROLLER_URL={peer_address("controller")}",
    "ROUTER_URL={peer_address("router")}",
  ]
  scenarios.run(main.main, autostart: false, settings: urls + others, scene)
}

// The simulated clock starts on 1 March 2027.
pub fn on_january_2(scene: fn()) {
  in_office(() => {
    move_clock(-24h * 58)
    scene()
  })
}

// Returns a visit's changes, and lets a day pass.
pub fn day(script: Script, arguments: Str = "") -> List<Text> {
  run = visit_with(script, arguments)
  expect run.exit_code == 0
  move_clock(24h)
  changes_in(run)
}

pub fn changes_in(run: Visited) -> List<Text> {
  section = run.report.cut_text("\nChanges since ").1 else return []
  section.lines()[1..].map(line => copy line.trim())
}

// There are no settings, so a run that can open its files stops for want of those.
pub fn expect_stop(files: [(Literal, Text)], arguments: Str, reason: Str) {
  scenarios.run(main.main, autostart: false, () => {
    for (name, text) in files { write_file(name, text) }
    run = run_command(arguments)
    expect run.exit_code == 2 and run.stdout == "" and run.stderr.contains(reason)
    for (name, text) in files { expect read_file(name) == text }
  })
}
