// Names for switches, sockets, devices and places, as the technician reads them.
import ./chart { Chart }
import ./legend { Legend }
import ./links { End, Link }
import ./mac { Mac }
import ./places { Location, Place }
import ./survey { Survey, Switch }
import ./trails { Socket }

pub fn switch_name(survey: Survey, at: Size) -> Text { distinct_name(survey, survey.switches[at]) }

// Two switches may have one name, and then their ids tell them apart.
pub fn distinct_name(survey: Survey, switch: Switch) -> Text {
  count = survey.switches.count(other => other.name == switch.name)
    + survey.offline.count(other => other.name == switch.name)
  if count > 1 { switch.name + id_suffix(switch.id) } else { switch.name }
}

pub fn id_suffix(id: Str) -> Text { " [{id}]" }

// The router's name for a device, or else what it's known to be.
pub fn device_name(survey: Survey, legend: Legend, mac: Mac) -> Text? {
  if survey.labels.get(mac)?.name is some(name) { return name }
  if legend.owner(mac) is some(pin) { return pin.name }
  if mac == survey.router { return "router" }
  distinct_name(survey, try survey.offline.first_where(switch => switch.macs.has(mac)))
}

pub fn socket_name(survey: Survey, socket: Socket) -> Text {
  "{switch_name(survey, socket.switch)} socket {socket.port}"
}

pub fn end_name(survey: Survey, end: End) -> Text {
  socket = end.socket() else return "{switch_name(survey, end.switch)} (socket unknown)"
  socket_name(survey, socket)
}

pub fn between(survey: Survey, link: Link) -> Text {
  "between {listed(link.ends.map(end => end_name(survey, end)), "and")}"
}

// Where the unlisted switch that goes by this socket is.
pub fn unlisted_position(survey: Survey, chart: Chart, socket: Socket) -> Text {
  link = chart.link_at(socket) else return "on {socket_name(survey, socket)}"
  between(survey, link)
}

pub fn whereabouts(survey: Survey, chart: Chart, legend: Legend, location: Location) -> Text {
  match location {
    :located(place) => place_name(survey, chart, legend, place, "the")
    :possible(places) =>
      "perhaps {listed(places.map(place => place_name(survey, chart, legend, place, "an")), "or")}"
  }
}

pub fn place_name(
  survey: Survey,
  chart: Chart,
  legend: Legend,
  place: Place,
  article: Str,
) -> Text {
  match place {
    :socket(socket) => socket_name(survey, socket)
    :switch(switch) => "somewhere on {switch_name(survey, switch)}"
    :unlisted(socket) => {
      name = legend.name_at(socket) else "{article} unlisted switch"
      "{name} {unlisted_position(survey, chart, socket)}"
    }
  }
}

// Returns "a", "a and b" or "a, b and c".
pub fn listed(items: [Text], conjunction: Str) -> Text {
  if items.size < 2 { return items.join("") }
  "{items[..items.size - 1].join(", ")} {conjunction} {items[items.size - 1]}"
}
