// Draws the switches as a tree, from the one that the router is plugged into.
import ./chart { Chart }
import ./legend { Legend, names }
import ./links { End, Link }
import ./survey { Survey }
import ./trails { Port, Socket }
import ./unlisted
import ./wording { listed, socket_name, switch_name }

data Node { text: Text, children: List<Node> = [] }

// What's been drawn so far, by position in the survey and the chart.
data Drawing {
  survey: read Survey,
  chart: read Chart,
  legend: read Legend,
  switches: Set<Int> = Set(),
  links: Set<Int> = Set(),
}

// A switch whose cable is unknown starts a tree of its own.
pub fn lines(survey: Survey, chart: Chart, legend: Legend) -> List<Text> {
  var drawing = Drawing { survey, chart, legend }, out = List<Text>()
  root = router_switch(survey, chart)
  order = List
    .filled_by(survey.switches.size, switch => switch)
    .sorted_by(switch => (switch != root, chart.leads[switch].size))
  for switch in order {
    if drawing.switches.has(switch) { continue }
    leads = chart.leads[switch].filter(socket => drawing.switches.has(socket.switch))
    remark = if not leads.is_empty() {
      ", somewhere behind {listed(leads.map(socket => socket_name(survey, socket)), "and")}"
    } else if not out.is_empty() {
      ", whose cable to the rest is unknown"
    } else {
      ""
    }

    node = drawing.switch_node(switch)
    out.push(node.text + remark)
    add_branches(edit out, node.children, "")
  }

  out
}

fn router_switch(survey: Survey, chart: Chart) -> Size? {
  router = try chart.devices.first_where(device => device.mac == survey.router)
  match router.location {
    :located(:socket(socket) | :unlisted(socket)) => socket.switch
    // A skipped row leaves no doubt about the switch.
    :possible([:socket(socket), :unlisted(same)])
      if same == socket and survey.doubted.has(socket) => socket.switch
    else => none
  }
}

fn Drawing.switch_node(edit self, switch: Size) -> Node {
  macs = @survey.switches[switch].macs.map(mac => "{mac}")
  name = switch_name(@survey, switch)
  if @switches.has(switch) { return Node { text: name } }
  @switches.add(switch)

  var branches = List<(Port?, Node)>()
  for at in 0..@chart.links.size {
    link = copy @chart.links[at]
    end = link.ends.first_where(each => each.switch == switch) else continue
    if @links.has(at) { continue }
    @links.add(at)
    branches.push((end.port, @link_node(link, switch)))
  }

  for socket in @chart.unlisted {
    if socket.switch == switch {
      branches.push((socket.port, Node { text: @unlisted_text(socket) }))
    }
  }

  branches.sort_by(((port, _)) => (port is none, port else 0))
  Node {
    text: if macs.is_empty() { name } else { "{name} ({macs.join(", ")})" },
    children: branches.map(((port, node)) => Node {
      ..node,
      text: "{port_name(port)} ── {node.text}",
    }),
  }
}

// What the link leads to from this switch.
fn Drawing.link_node(edit self, link: Link, from: Size) -> Node {
  var far = List<Node>()
  for end in link.ends {
    if end.switch == from { continue }
    node = @switch_node(end.switch)
    far.push(Node { ..node, text: "{port_name(end.port)} of {node.text}" })
  }

  if link.has_unlisted {
    Node { text: @unlisted_text(link.unlisted_at()), children: far }
  } else {
    far[0]
  }
}

fn Drawing.unlisted_text(self, socket: Socket) -> Text {
  devices = unlisted.devices_on(@chart, socket)
  caption = @legend.captions.get(socket)
  if caption is some(:named(kind, pins)) {
    others = devices.count(device => pins.all(pin => pin.mac != device.mac))
    return "{names(pins)} ({kind.name}){with_devices(others)}"
  }

  var text = "PROBABLE UNLISTED SWITCH{with_devices(devices.size)}"
  if devices.any(device => device.mac == @survey.router) {
    text += ", which may be the router itself"
  }

  if caption is some(:probable(pins)) { text += " (documented here: {names(pins)})" }
  text
}

fn with_devices(count: Size) -> Text {
  if count == 0 { "" } else { " with {count.with_noun("device", "devices")}" }
}

fn port_name(port: Port?) -> Text {
  if port is some(number) { "socket {number}" } else { "an unknown socket" }
}

fn add_branches(edit out: List<Text>, nodes: [Node], indent: Str) {
  for at, node in nodes {
    is_last = at == nodes.size - 1
    out.push("{indent}{if is_last { "└─" } else { "├─" }} {node.text}")
    add_branches(edit out, node.children, "{indent}{if is_last { "   " } else { "│  " }}")
  }
}
