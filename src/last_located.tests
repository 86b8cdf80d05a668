// These tests run the real main once a day, on devices that move while they can't be located.
import random
import server/scenarios { Peers, write_file }
import ./hosts { Host, about, core, lab, nas, numbered, office, random_hosts, sales, switch_names }
import ./scripted { Scripted, briefly, changes_in, day, on_january_2, row, visit_with }

with scenarios
with Peers = Scripted()

const quiet_nas = Host { ..nas, switch: sales, port: 3, is_quiet: true }

const on_sales_somewhere =
  "perhaps an unlisted switch between Core socket 5 and Sales socket 8 or somewhere on Sales"

const nas_moved =
  "Moved: nas (02:00:00:00:00:02): was Sales socket 3; now Sales socket 4 (last located 2027-01-02)"

// nas is on Sales socket 3 on the 2nd, and only Core hears it on the 3rd.
fn on_the_fourth(scene: fn()) {
  on_january_2(() => {
    _ = day(office([nas.on(sales, 3)]), briefly)
    expect day(office([quiet_nas]), briefly) == ["none"]
    scene()
  })
}

test "a move is reported once, though vague visits came in between, or it was off" {
  on_the_fourth(() => {
    if each(true, false) {
      expect day(office([quiet_nas]), briefly) == ["none"]
    } else {
      expect day(office([]), briefly)
        == ["Not heard this time: nas (02:00:00:00:00:02): was {on_sales_somewhere}"]
    }

    expect day(office([nas.on(sales, 4)]), briefly) == [nas_moved]
    expect day(office([nas.on(sales, 4)]), briefly) == ["none"]
  })
}

test "a device gets the usual changes if it's where it was located, or not where it last may have been" {
  (host, line) = each(
    (nas.on(sales, 3), "none"),
    (
      nas.on(core, 2),
      "Moved: nas (02:00:00:00:00:02): was " + on_sales_somewhere + "; now Core socket 2",
    ),
  )

  on_the_fourth(() => {
    expect day(office([quiet_nas]), briefly) == ["none"]
    expect day(office([host]), briefly) == [line]
  })
}

test "a place is remembered from before its device went off, and a vague place may rule it out" {
  on_lab = Host { ..quiet_nas, switch: lab }
  switches = numbered(["1", "2", "3"])

  // Core lists it towards both of the others.
  var on_either = office([quiet_nas], switches)
  on_either.tables["1"].push(row(nas.mac, "6"))
  on_january_2(() => {
    _ = day(office([nas.on(sales, 3)], switches))
    _ = day(office([], switches))
    expect day(on_either) is [line] and line.starts_with("Back: ")
    expect day(office([on_lab], switches)) == [
      "Moved: nas (02:00:00:00:00:02): was Sales socket 3; now {on_lab.place()} (last located 2027-01-02)",
    ]
    expect day(office([on_lab], switches)) == ["none"]
  })
}

test "a device has only perhaps moved, once, if the switch that located it is offline now" {
  var switches = numbered(["1", "2"])
  switches[sales].online = false
  on_the_fourth(() => {
    script = office([quiet_nas], switches)
    expect about(nas, changes_in(visit_with(script, "--save always"))) == [
      "Perhaps moved: nas (02:00:00:00:00:02): was Sales socket 3; "
        + "now the unlisted switch on Core socket 5 (last located 2027-01-02)",
    ]
    expect day(script) == ["none"]
  })
}

test "a device has only perhaps moved if its new switch wasn't read at the visit that located it" {
  switches = numbered(["1", "2", "3"])
  var on_either = office([quiet_nas], switches)
  on_either.tables["1"].push(row(nas.mac, "6"))
  on_january_2(() => {
    _ = day(office([nas.on(sales, 3)]))
    _ = day(on_either)
    expect day(office([nas.on(lab, 4)], switches)) == [
      "Perhaps moved: nas (02:00:00:00:00:02): was Sales socket 3; now Lab socket 4 (last located 2027-01-02)",
    ]
  })
}

test "a device that's on Wi-Fi now has moved just if it wasn't when it was located" {
  (port, line) = each(
    (6, "none"),
    (
      3,
      "Moved: nas (02:00:00:00:00:02): was Sales socket 3; now B on Sales socket 7 (last located 2027-01-02)",
    ),
  )

  guests =
    [0, 1, 2, 3].map(at => Host { mac: "02:00:00:00:00:3{at}", switch: sales, port: 6 + at / 2 })
  on_january_2(() => {
    write_file("acme.csv", "name,kind,address,switch,socket\nA,wifi,,Sales,6\nB,wifi,,Sales,7\n")
    _ = day(office(guests + [nas.on(sales, port)]), "--boxes acme.csv")
    expect day(office(guests + [quiet_nas]), "--boxes acme.csv") == ["none"]
    expect day(office(guests + [nas.on(sales, 7)]), "--boxes acme.csv") == [line]
  })
}

fn Host.is_located(self) -> Bool { @switch == core or not @is_quiet }

fn Host.may_be_at(self, other: Host) -> Bool {
  @switch == other.switch and (@port == other.port or not @is_located() or not other.is_located())
}

fn Host.place(self) -> Text {
  name = switch_names[@switch]
  if @is_located() { return "{name} socket {@port}" }
  "perhaps an unlisted switch between Core socket {@port_on(core)} and {name} socket 8 or somewhere on {name}"
}

// A host at a saved visit that heard it. `is_latest` says that no saved visit has come since.
data Heard { host: Host, date: Text, is_latest: Bool = true }

// A host has moved if it can't be where it was last heard, or else if this is the first visit to
// rule out where it was last located. `history` has all the saved visits that heard it, in order.
fn model_line(history: [Heard], host: Host) -> Text {
  title = host.title()
  last = history.last() else return "New: {title}: {host.place()}"
  since = if last.is_latest { "" } else { " (last heard {last.date})" }
  if not last.host.may_be_at(host) {
    return "Moved: {title}: was {last.host.place()}; now {host.place()}{since}"
  }

  if history.find_last_where(each => each.host.is_located()) is some(at) {
    was = history[at]
    if history[at..].all(each => each.host.may_be_at(was.host)) and not host.may_be_at(was.host) {
      return "Moved: {title}: was {was.host.place()}; now {host.place()} (last located {was.date})"
    }
  }

  if last.is_latest { "" } else { "Back: {title}: {host.place()}{since}" }
}

test "however often a device is vague or off, each move is told once, as a plain model says" (
  seed: u32,
) {
  var rng = random.new(seed), ids: List<Text> = ["1", "2", "3"], history = List<Heard>()

  // Where each device was last located, unless it has since been said to have moved.
  var believed = Map<Text, Text>()
  on_january_2(() => {
    _ = day(office([], numbered(ids)), "--rounds 1")
    for date in 3..15 {
      // Most stay on one switch, where a vague visit can hide a move.
      hosts = random_hosts(edit rng, 3)
        .map(host => if rng.chance(0.7) { Host { ..host, switch: sales } } else { host })
      rng.shuffle(edit ids)
      is_saved = rng.chance(0.8)
      lines = day(
        office(hosts, numbered(ids)),
        if is_saved { "--rounds 1" } else { "--rounds 1 --save no" },
      )
      for host in hosts {
        line = about(host, lines).join("\n")
        expect line == model_line(history.filter(each => each.host.mac == host.mac), host)
        if host.is_located() and believed.get(host.mac) is some(place) {
          expect place == host.place() or line.starts_with("Moved")
        }

        if is_saved and line.starts_with("Moved") { _ = believed.swap_remove(host.mac) }
        if is_saved and host.is_located() { believed[host.mac] = host.place() }
      }

      if is_saved {
        for edit each in history { each.is_latest = false }
        history.append(hosts.map(host => Heard { host, date: "2027-01-{date.zero_pad(2)}" }))
      }
    }
  })
}
