import random
import ./boxes { KnownBox }
import ./chart { draw }
import ./links { End, Link }
import ./mac { Mac }
import ./office { awkward_office, random_office }
import ./sightings { Seen, at, in_rounds, seen, survey_of }
import ./survey { Label }
import ./trails { Port }

// Each row is an address, and the sockets that hear it in both of two rounds.
fn steady(rows: [(Int, List<(Size, Port)>)]) -> List<Seen> {
  table =
    rows.flat_map(((bits, sockets)) => sockets.map(((switch, port)) => (bits, switch, port, 0s)))
  in_rounds([table, table])
}

fn printed(survey: Survey, boxes: [KnownBox] = []) -> Text {
  chart = draw(survey)
  wiring(survey, chart, Legend.of(survey, chart, boxes)).join("\n")
}

test "the tree starts at the router's switch, and shows an unlisted switch between listed ones" {
  var survey = survey_of(
    steady([
      (1, [(1, 8), (2, 7)]),
      (2, [(0, 5), (2, 7)]),
      (16, [(0, 5), (1, 8), (2, 1)]),
      (17, [(0, 5), (1, 8), (2, 7)]),
      (18, [(2, 1)]),
    ]),
    ["Lab", "Store", "Core"],
  )
  survey.router = Mac { bits: 16 }
  expect printed(survey) == """
    Switches
      Core (00:00:00:00:00:03)
      ├─ socket 1 ── PROBABLE UNLISTED SWITCH with 2 devices, which may be the router itself
      └─ socket 7 ── PROBABLE UNLISTED SWITCH with 1 device
         ├─ socket 5 of Lab (00:00:00:00:00:01)
         └─ socket 8 of Store (00:00:00:00:00:02)

    Devices
      (no name)  00:00:00:00:00:11  -  the unlisted switch between Lab socket 5, Store socket 8 and Core socket 7
      router     00:00:00:00:00:10  -  the unlisted switch on Core socket 1
      (no name)  00:00:00:00:00:12  -  the unlisted switch on Core socket 1

    """
}

test "the tree still starts there if a skipped row named the router's socket" {
  var survey =
    survey_of(steady([(1, [(1, 5)]), (2, [(0, 8)]), (16, [(0, 8), (1, 1)])]), ["Desk", "Core"])
  survey.router = Mac { bits: 16 }
  survey.doubted.add(at(1, 1))
  expect printed(survey).starts_with("Switches\n  Core ")
}

test "switches in an unknown order are drawn apart, and ids tell namesakes apart" {
  rows = steady([(2, [(0, 7)]), (3, [(0, 7)]), (16, [(0, 7)])])
  expect printed(survey_of(rows, ["Core", "Desk", "Desk"])) == """
    Switches
      Core (00:00:00:00:00:01)
      Desk [s1] (00:00:00:00:00:02), somewhere behind Core socket 7
      Desk [s2] (00:00:00:00:00:03), somewhere behind Core socket 7

    Devices
      none

    Devices that couldn't be located
      (no name)  00:00:00:00:00:10  -  perhaps an unlisted switch on Core socket 7, somewhere on Desk [s1] or somewhere on Desk [s2]

    """
}

test "a name can't add a line or control the terminal" {
  var survey = survey_of(steady([(16, [(0, 2)])]), ["Co\nre\u{1b}[2J"])
  survey.labels[Mac { bits: 16 }] = Label { name: "a\nb\u{1b}[2J", ip: "\r" }
  text = printed(survey)
  expect text.lines().size == 5 and not text.contains("\u{1b}") and not text.contains("\r")
}

test "a box's name can't add a line or control the terminal" {
  survey = survey_of(steady([(16, [(0, 2)]), (17, [(0, 2)])]), ["Core"])
  box = KnownBox { name: "a\nb\u{1b}[2J", kind: :wifi, clue: :address(Mac { bits: 16 }) }
  text = printed(survey, [box])
  expect text.lines().size == 7 and not text.contains("\u{1b}")
}

test "a box names the place that a device left, and the one it's perhaps through comes last" {
  at_first = steady([(16, [(0, 7)]), (17, [(0, 7)]), (18, [(0, 7)])])
  survey = survey_of(at_first + [(18, seen(at(0, 2), 2))], ["Core"])
  boxes = [
    KnownBox { name: "Hub", kind: :switch, clue: :socket("Core", 2) },
    KnownBox { name: "AP", kind: :wifi, clue: :socket("Core", 7) },
    KnownBox { name: "Phone", kind: :phone, clue: :socket("Core", 2) },
  ]
  expect printed(survey, boxes).contains(
    "Core socket 2 (moved from AP on Core socket 7 during this visit) (perhaps through Hub / Phone)\n"
  )
}

test "each address is printed once" (seed: u32) {
  var rng = random.new(seed)
  var survey =
    random_office(edit rng, has_laptops: true).read(edit rng, 0.2, has_ages: true, rounds: 3).survey
  for index, edit switch in survey.switches { switch.name = "s{index}" }
  text = printed(survey)
  for mac, _ in survey.addresses { expect text.count("{mac}") == 1 }
}

// Reads "socket 3 of box1 (its address)" or "an unknown socket of box1".
fn read_end(text: Str) -> End {
  (port, some(name)) = text.cut_text(" of ") else panic("it names a switch")
  End { switch: read_switch(name), port: read_port(port) }
}

fn read_switch(text: Str) -> Size {
  digits = text.trim_prefix("box").cut(' ').0.trim_suffix(",")
  Size.of(digits.to_int() else -1) else panic("it's a box's name")
}

fn read_port(text: Str) -> Port? { Port.of(try text.trim_prefix("socket ").to_int()) }

// Reads a drawing back. An unlisted switch on one socket comes as a link with one end.
fn read_drawing(lines: [Text]) -> List<Link> {
  var links = List<Link>()

  // For each level above this line, the last switch that was named, and the last link that began.
  var above = List<(Size, Size)>()
  for line in lines {
    (indent, branch) = line.cut_text("─ ")
    text = branch else {
      above = [(read_switch(line), 0)]
      continue
    }

    above.truncate(indent.char_count() / 3 + 1)
    (parent, parent_link) = above[above.size - 1]
    (port, some(far)) = text.cut_text(" ── ") else {
      links[parent_link].ends.push(read_end(text))
      above.push((read_end(text).switch, parent_link))
      continue
    }

    has_unlisted = far.starts_with("PROBABLE UNLISTED SWITCH")
    var link = Link { ends: [End { switch: parent, port: read_port(port) }], has_unlisted }
    if not has_unlisted { link.ends.push(read_end(far)) }
    above.push((link.ends[link.ends.size - 1].switch, links.size))
    links.push(link)
  }

  for edit link in links { link.ends.sort_by(end => end.switch) }
  links
}

// How many groups of switches there are with no link between them.
fn count_islands(switch_count: Size, links: [Link]) -> Size {
  var islands = List.filled_by(switch_count, switch => switch)
  for link in links {
    joined = link.ends.map(end => islands[end.switch])
    islands = islands.map(island => if joined.has(island) { joined[0] } else { island })
  }

  Set.of(islands).size
}

test "the drawing has every switch, link and unlisted switch of the chart, and no other" (
  seed: u32,
) {
  var rng = random.new(seed)
  for chance in [0.03, 0.2, 1.0] {
    survey = awkward_office(edit rng).read(edit rng, chance, has_ages: true, rounds: 3).survey
    chart = draw(survey)
    lines = tree.lines(survey, chart, Legend {})
    expect survey.switches.all(switch => lines.any(line => line.contains(switch.name)))
    expect lines.count(line => not line.contains("─ "))
      == count_islands(survey.switches.size, chart.links)

    on_sockets = chart.unlisted.map(socket => Link {
      ends: [End { switch: socket.switch, port: socket.port }],
      has_unlisted: true,
    })

    drawn = read_drawing(lines)
    expect drawn.size == chart.links.size + on_sockets.size
    expect (chart.links + on_sockets).all(link => drawn.has(link))
  }
}
