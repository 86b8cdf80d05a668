// Puts the technician's boxes on a chart. The chart is finished first, so they're never evidence.
import ./boxes { Kind, KnownBox }
import ./chart { Chart }
import ./mac { Mac }
import ./places { Place, Placement }
import ./survey { Survey }
import ./trails { Socket }
import ./unlisted

// A box, once its switch has been looked up. If that isn't one that was read, it has no socket.
pub data Pin { name: Text, kind: Kind, mac: Mac?, socket: Socket? }

// The boxes that name an unlisted switch, or if it stays probable, all those that it has.
pub type Caption = named(Kind, List<Pin>) | probable(List<Pin>)

// An empty legend is that of a visit with no file.
pub data Legend {
  pins: List<Pin> = [],
  // For each unlisted switch that has a box, by the socket that it goes by as a place.
  captions: Map<Socket, Caption> = Map(),
}

pub fn Legend.of(survey: Survey, chart: Chart, boxes: [KnownBox]) -> Legend {
  // An unlisted switch that's drawn is named just if the boxes account for it.
  claim every socket: Socket {
    if is_drawn(chart, socket) {
      (result.captions.get(socket) is some(:named(_, _)))
        == accounts_for(result.pins, chart, socket)
    }
  }

  // No name makes one appear, or comes from a box that's elsewhere or of another kind.
  claim every socket, caption in result.captions {
    is_drawn(chart, socket)
      and if caption is :named(kind, pins) {
        not pins.is_empty() and every pin in pins {
          result.pins.has(pin) and pin.kind == kind and is_at(pin, chart, socket)
        }
      }
  }

  pins = boxes.map(box => pin_of(survey, box))
  var captions = Map<Socket, Caption>()
  drawn = unlisted.drawn(chart)
  for at, socket in drawn {
    invariant every each: Socket {
      (captions.get(each) is some(:named(_, _)))
        == (drawn[..at].has(each) and accounts_for(pins, chart, each))
    }

    if caption_of(chart, pins, socket) is some(caption) { captions[socket] = caption }
  }

  Legend { pins, captions }
}

fn pin_of(survey: Survey, box: KnownBox) -> Pin {
  pin = Pin { name: box.name, kind: box.kind, mac: none, socket: none }
  match box.clue {
    :address(mac) => Pin { ..pin, mac }
    :socket(switch, port) => Pin {
      ..pin,
      socket: find_switch(survey, switch).map(at => Socket { switch: at, port }),
    }
  }
}

// An offline switch has no position, but its id and name are still taken.
fn find_switch(survey: Survey, id_or_name: Str) -> Size? {
  if survey.offline.any(switch => switch.id == id_or_name) { return none }
  if survey.switches.find_where(switch => switch.id == id_or_name) is some(at) { return at }

  count = survey.switches.count(switch => switch.name == id_or_name)
    + survey.offline.count(switch => switch.name == id_or_name)
  if count > 1 {
    none
  } else {
    survey.switches.find_where(switch => switch.name == id_or_name)
  }
}

// A phone accounts for itself, and the one device that it passes through.
const phone_devices = 2

fn caption_of(chart: Chart, pins: [Pin], socket: Socket) -> Caption? {
  claim (result is some(:named(_, _))) == accounts_for(pins, chart, socket)
  claim if result is some(:named(kind, naming)) {
    not naming.is_empty() and every pin in naming {
      pins.has(pin) and pin.kind == kind and is_at(pin, chart, socket)
    }
  }

  sockets = unlisted.sockets_of(chart, socket)
  located = unlisted.devices_on(chart, socket)
  here = pins.filter(pin => {
    (pin.mac is some(mac) and located.any(device => device.mac == mac))
      or (pin.socket is some(plug) and sockets.has(plug))
  })

  prove here == pins.filter(pin => is_at(pin, chart, socket))
  prove here.size == pins.count(pin => is_at(pin, chart, socket))
  prove located.size
    == chart.devices.count(device => device.location == :located(:unlisted(socket)))
  if here.is_empty() { return none }
  switches = here.filter(pin => pin.kind is :switch)
  if not switches.is_empty() { return :named(:switch, switches) }
  if here is [only]
      and chart.link_at(socket) is none
      and (only.kind is not :phone or located.size <= phone_devices) {
    return :named(only.kind, [only])
  }

  :probable(here)
}

// The name of the unlisted switch that goes by this socket.
pub fn Legend.name_at(self, socket: Socket) -> Text? {
  if @captions.get(socket) is some(:named(_, pins)) { names(pins) } else { none }
}

// The boxes that were documented on this socket.
pub fn Legend.pins_on(self, socket: Socket) -> List<Pin> {
  @pins.filter(pin => pin.socket == socket)
}

// The box whose own address this is.
pub fn Legend.owner(self, mac: Mac) -> read Pin? { @pins.first_where(pin => pin.mac == mac) }

pub fn Legend.is_on_wifi(self, device: Placement) -> Bool {
  // Neither a box nor a device that may be plugged in elsewhere drops out of the changes.
  claim if result {
    (every pin in @pins { pin.mac != device.mac }) and every place: Place {
      if device.location == :located(place)
          or (device.location is :possible(all) and all.has(place)) {
        place is :unlisted(socket) and @captions.get(socket) is some(:named(:wifi, _))
      }
    }
  }

  is_wifi = match device.location {
    :located(place) => @is_wifi(place)
    :possible(places) => places.all(place => @is_wifi(place))
  }

  is_wifi and @owner(device.mac) is none
}

fn Legend.is_wifi(self, place: Place) -> Bool {
  place is :unlisted(socket) and @captions.get(socket) is some(:named(:wifi, _))
}

// The boxes that nothing on the chart may be.
pub fn Legend.unseen(self, chart: Chart) -> List<Pin> {
  @pins.filter(pin => {
    socket = pin.socket else return not chart.devices.any(device => device.mac == pin.mac)
    not unlisted.is_plugged_into(chart, socket)
      and not chart.devices.any(device => device.location == :located(:socket(socket)))
  })
}

pub fn names(pins: [Pin]) -> Text { pins.map(pin => copy pin.name).join(" / ") }

// ## What the claims mean by accounting for an unlisted switch

// An unlisted switch is drawn, and goes by this socket.
spec fn is_drawn(chart: Chart, socket: Socket) -> Bool {
  chart.unlisted.has(socket)
    or any link in chart.links { link.has_unlisted and link.sockets().first() == socket }
}

// The box's address is located on that unlisted switch, or its socket is one that it's plugged
// into.
spec fn is_at(pin: Pin, chart: Chart, socket: Socket) -> Bool {
  (any device in chart.devices {
    pin.mac == device.mac and device.location == :located(:unlisted(socket))
  })
    or (pin.socket is some(plug)
      and if chart.link_at(socket) is some(link) { link.has(plug) } else { plug == socket })
}

spec fn accounts_for(pins: [Pin], chart: Chart, socket: Socket) -> Bool {
  (any pin in pins { is_at(pin, chart, socket) and pin.kind is :switch })
    or (pins.count(pin => is_at(pin, chart, socket)) == 1
      and (every link in chart.links { not link.has(socket) })
      and any pin in pins {
        is_at(pin, chart, socket)
          and (pin.kind is :wifi
            or chart.devices.count(device => device.location == :located(:unlisted(socket))) <= 2)
      })
}
