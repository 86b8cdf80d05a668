// The record of a visit, which is saved to compare with the next one. It names switches by their
// ids, since the controller may list them in another order next time.
import json { Json }
import ./chart { Chart }
import ./links { End }
import ./mac { Mac }
import ./places { Place }
import ./survey { Survey }
import ./trails { Port, Socket }
import ./wording { between, device_name, socket_name, switch_name, whereabouts }

pub data Visit {
  at: Moment,
  switches: List<KnownSwitch>,
  cables: List<Joint>,
  unlisted: List<Joint>,
  devices: List<KnownDevice>,
}

pub Visit is Json { is_saved = true }

pub data KnownSwitch { id: Text, name: Text, is_online: Bool }

// A socket, or with no port, any socket of the switch.
pub data Spot { switch: Text, port: Port? }

// A cable or an unlisted switch, and the sockets that it's plugged into.
pub data Joint { spots: List<Spot>, text: Text }

// The device is at one of `spots`, or on an unlisted switch there. `text` says so in words.
pub data KnownDevice { mac: Mac, name: Text?, spots: List<Spot>, text: Text }

pub fn of(survey: Survey, chart: Chart, at: Moment) -> Visit {
  var visit = Visit { at, switches: [], cables: [], unlisted: [], devices: [] }
  for index, switch in survey.switches {
    visit.switches.push(KnownSwitch {
      id: switch.id,
      name: switch_name(survey, index),
      is_online: true,
    })
  }

  for switch in survey.offline {
    visit.switches.push(KnownSwitch { id: switch.id, name: switch.name, is_online: false })
  }

  for link in chart.links {
    joint = Joint { spots: link.ends.map(end => spot_of(survey, end)), text: between(survey, link) }
    visit.cables.push(joint)
    if link.has_unlisted { visit.unlisted.push(joint) }
  }

  for socket in chart.unlisted {
    spots = spots_of(survey, chart, :socket(socket))
    visit.unlisted.push(Joint { spots, text: "on {socket_name(survey, socket)}" })
  }

  for device in chart.devices {
    spots = match device.location {
      :located(place) => spots_of(survey, chart, place)
      :possible(places) => places.flat_map(place => spots_of(survey, chart, place))
    }

    text = whereabouts(survey, chart, device.location)
    visit.devices.push(KnownDevice {
      mac: device.mac,
      name: device_name(survey, device.mac),
      spots,
      text,
    })
  }

  visit
}

fn spot_of(survey: Survey, end: End) -> Spot {
  Spot { switch: survey.switches[end.switch].id, port: end.port }
}

fn spots_of(survey: Survey, chart: Chart, place: Place) -> List<Spot> {
  ends: List<End> = match place {
    :unlisted(socket) if chart.link_at(socket) is some(link) => copy link.ends
    :socket(socket) | :unlisted(socket) => [End { switch: socket.switch, port: socket.port }]
    :switch(switch) => [End { switch, port: none }]
  }

  ends.map(end => spot_of(survey, end))
}
