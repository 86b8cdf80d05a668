// Lays out what the technician reads.
import printf
import time
import unicode
import ./chart { Chart }
import ./legend { Legend, names }
import ./places { Placement }
import ./survey { Survey }
import ./tree
import ./warnings { Warning }
import ./wording { device_name, place_name, whereabouts }

// What has changed since the visit at this time.
pub data Changes { since: Moment, lines: List<Text> }

// `changes` is none at an office's first visit.
pub fn whole(
  survey: Survey,
  chart: Chart,
  legend: Legend,
  changes: Changes?,
  warnings: [Warning],
) -> Text {
  var sections = wiring(survey, chart, legend)
  if changes is some(all) {
    sections.push(section("Changes since {time.date(all.since)}", all.lines))
  }

  if not warnings.is_empty() {
    sections.push(section("Warnings", warnings.map(each => each.text)))
  }

  sections.join("\n")
}

fn wiring(survey: Survey, chart: Chart, legend: Legend) -> List<Text> {
  var sections: List<Text> = [section("Switches", tree.lines(survey, chart, legend))]
  located = chart.devices.filter(device => device.location is :located(_))
  others = chart.devices.filter(device => device.location is not :located(_))
  sections.push(section("Devices", device_lines(survey, chart, legend, located)))
  if not others.is_empty() {
    sections.push(
      section("Devices that couldn't be located", device_lines(survey, chart, legend, others))
    )
  }

  sections
}

// Any device on the network can choose its own name, so no line may control the terminal.
fn section(title: Str, lines: [Text]) -> Text {
  var text = "{title}\n"
  for line in lines { text += "  {printf.replace_control_chars(line)}\n" }
  if lines.is_empty() { text += "  none\n" }
  text
}

fn device_lines(survey: Survey, chart: Chart, legend: Legend, devices: [Placement]) -> List<Text> {
  rows =
    devices.sorted_by(device => order_of(device)).map(device => row(survey, chart, legend, device))
  unicode.format_table(rows, []).lines().map(line => copy line)
}

fn order_of(device: Placement) -> (Int, Int, Int) {
  match device.location {
    :located(:socket(socket) | :unlisted(socket)) => (socket.switch, socket.port, device.mac.bits)
    else => (0, 0, device.mac.bits)
  }
}

fn row(survey: Survey, chart: Chart, legend: Legend, device: Placement) -> List<Text> {
  var place = whereabouts(survey, chart, legend, device.location)
  if device.moved_from is some(left) {
    place += " (moved from {place_name(survey, chart, legend, left, "the")} during this visit)"
  } else if device.has_moved {
    place += " (moved during this visit)"
  }

  if device.location is :located(:socket(socket)) {
    pins = legend.pins_on(socket)
    if not pins.is_empty() { place += " (perhaps through {names(pins)})" }
  }

  ip = survey.labels.get(device.mac)?.ip
  [device_name(survey, legend, device.mac) else "(no name)", "{device.mac}", ip else "-", place]
}
