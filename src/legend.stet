// Puts the technician's boxes on a chart. The chart is finished first, so they're never evidence.
import ./boxes { Kind, KnownBox }
import ./chart { Chart }
import ./mac { Mac }
import ./places { Place, Placement }
import ./survey { Survey }
import ./trails { Socket }

// A box, once its switch has been looked up. If that isn't one that was read, it has no socket.
pub data Pin { name: Text, kind: Kind, mac: Mac?, socket: Socket? }

// The boxes that name an unlisted switch, or if it stays probable, all those that it has.
pub type Caption = named(Kind, List<Pin>) | probable(List<Pin>)

// An empty legend is that of a visit with no file.
pub data Legend {
  pins: List<Pin> = [],
  // For each unlisted switch that has a box, by the socket that it goes by as a place.
  captions: Map<Socket, Caption> = Map(),
}

pub fn Legend.of(survey: Survey, chart: Chart, boxes: [KnownBox]) -> Legend {
  pins = boxes.map(box => pin_of(survey, box))
  on_links = chart.links.filter(link => link.has_unlisted).map(link => link.sockets()[0])
  var captions = Map<Socket, Caption>()
  for socket in chart.unlisted + on_links {
    if caption_of(chart, pins, socket) is some(caption) { captions[socket] = caption }
  }

  Legend { pins, captions }
}

fn pin_of(survey: Survey, box: KnownBox) -> Pin {
  pin = Pin { name: box.name, kind: box.kind, mac: none, socket: none }
  match box.clue {
    :address(mac) => Pin { ..pin, mac }
    :socket(switch, port) => Pin {
      ..pin,
      socket: find_switch(survey, switch).map(at => Socket { switch: at, port }),
    }
  }
}

// An offline switch has no position, but its id and name are still taken.
fn find_switch(survey: Survey, id_or_name: Str) -> Size? {
  if survey.offline.any(switch => switch.id == id_or_name) { return none }
  if survey.switches.find_where(switch => switch.id == id_or_name) is some(at) { return at }

  count = survey.switches.count(switch => switch.name == id_or_name)
    + survey.offline.count(switch => switch.name == id_or_name)
  if count > 1 {
    none
  } else {
    survey.switches.find_where(switch => switch.name == id_or_name)
  }
}

// A phone accounts for itself, and the one device that it passes through.
const phone_devices = 2

fn caption_of(chart: Chart, pins: [Pin], socket: Socket) -> Caption? {
  link = chart.link_at(socket)
  sockets: List<Socket> = if link is some(between) { between.sockets() } else { [socket] }
  located = chart.devices.filter(device => device.location == :located(:unlisted(socket)))
  here = pins.filter(pin => {
    (pin.mac is some(mac) and located.any(device => device.mac == mac))
      or (pin.socket is some(plug) and sockets.has(plug))
  })

  if here.is_empty() { return none }
  switches = here.filter(pin => pin.kind is :switch)
  if not switches.is_empty() { return :named(:switch, switches) }
  if here is [only]
      and link is none
      and (only.kind is not :phone or located.size <= phone_devices) {
    return :named(only.kind, [only])
  }

  :probable(here)
}

// The name of the unlisted switch that goes by this socket.
pub fn Legend.name_at(self, socket: Socket) -> Text? {
  if @captions.get(socket) is some(:named(_, pins)) { names(pins) } else { none }
}

// The boxes that were documented on this socket.
pub fn Legend.pins_on(self, socket: Socket) -> List<Pin> {
  @pins.filter(pin => pin.socket == socket)
}

// The box whose own address this is.
pub fn Legend.owner(self, mac: Mac) -> read Pin? { @pins.first_where(pin => pin.mac == mac) }

pub fn Legend.is_on_wifi(self, device: Placement) -> Bool {
  is_wifi = match device.location {
    :located(place) => @is_wifi(place)
    :possible(places) => places.all(place => @is_wifi(place))
  }

  is_wifi and @owner(device.mac) is none
}

fn Legend.is_wifi(self, place: Place) -> Bool {
  place is :unlisted(socket) and @captions.get(socket) is some(:named(:wifi, _))
}

// The boxes that nothing on the chart may be.
pub fn Legend.unseen(self, chart: Chart) -> List<Pin> {
  @pins.filter(pin => {
    socket = pin.socket else return not chart.devices.any(device => device.mac == pin.mac)
    not chart.unlisted.has(socket)
      and not chart.links.any(link => link.has_unlisted and link.has(socket))
      and not chart.devices.any(device => device.location == :located(:socket(socket)))
  })
}

pub fn names(pins: [Pin]) -> Text { pins.map(pin => copy pin.name).join(" / ") }
