// Copies a chart into the record of a visit.
import ./chart { Chart }
import ./legend { Legend }
import ./links { End, Link }
import ./places { Place, Placement }
import ./survey { Survey }
import ./unlisted
import ./visit { Joint, KnownDevice, KnownSwitch, Spot, Visit }
import ./wording { between, device_name, distinct_name, unlisted_position, whereabouts }

pub fn record_of(survey: Survey, chart: Chart, legend: Legend, at: Moment) -> Visit {
  switch_macs = survey.switches.flat_map(switch => switch.macs) + survey.shared_macs.keys()
  Visit {
    at,
    switches: (survey.switches + survey.offline).map(switch => KnownSwitch {
      id: switch.id,
      name: distinct_name(survey, switch),
      is_online: not survey.offline.has(switch),
      macs: switch.macs.filter(mac => mac.bits != 0),
      is_nameless: switch.is_nameless,
    }),
    cables: chart.links.map(link => cable_of(survey, link)),
    unlisted: unlisted.drawn(chart).map(socket => Joint {
      spots: spots_of(survey, chart, :unlisted(socket)),
      text: unlisted_position(survey, chart, socket),
      is_named: legend.name_at(socket) is not none,
    }),
    devices: chart.devices.map(device => device_of(survey, chart, legend, device)),
    switch_macs,
    other_macs: survey.given_macs.filter(mac => not switch_macs.has(mac)),
  }
}

// Whatever the boxes are, the record has the same switches, cables and sockets. Nothing calls this,
// since it's only here to be proved.
pub fn boxes_are_no_evidence(
  survey: Survey,
  chart: Chart,
  a: Legend,
  b: Legend,
  at: Moment,
) -> Bool {
  claim result

  x = record_of(survey, chart, a, at)
  y = record_of(survey, chart, b, at)
  x.switches == y.switches
    and x.switch_macs == y.switch_macs
    and x.other_macs == y.other_macs
    and x.cables == y.cables
    and x.unlisted.map(joint => joint.spots) == y.unlisted.map(joint => joint.spots)
    and x.devices.map(device => device.mac) == y.devices.map(device => device.mac)
    and x.devices.map(device => device.spots) == y.devices.map(device => device.spots)
}

fn cable_of(survey: Survey, link: Link) -> Joint {
  Joint { spots: link.ends.map(end => spot_of(survey, end)), text: between(survey, link) }
}

fn device_of(survey: Survey, chart: Chart, legend: Legend, device: Placement) -> KnownDevice {
  KnownDevice {
    mac: device.mac,
    name: device_name(survey, legend, device.mac),
    is_nameless: survey.labels.get(device.mac)?.name is none,
    spots: match device.location {
      :located(place) => spots_of(survey, chart, place)
      :possible(places) => places.flat_map(place => spots_of(survey, chart, place))
    },
    text: whereabouts(survey, chart, legend, device.location),
    is_on_wifi: legend.is_on_wifi(device),
    is_located: device.location is :located(_),
  }
}

fn spot_of(survey: Survey, end: End) -> Spot {
  Spot { switch: survey.switches[end.switch].id, port: end.port }
}

fn spots_of(survey: Survey, chart: Chart, place: Place) -> List<Spot> {
  ends: List<End> = match place {
    :unlisted(socket) if chart.link_at(socket) is some(link) => copy link.ends
    :socket(socket) | :unlisted(socket) => [End { switch: socket.switch, port: socket.port }]
    :switch(switch) => [End { switch, port: none }]
  }

  ends.map(end => spot_of(survey, end))
}
