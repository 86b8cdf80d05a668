// Turns a survey into a chart of the office's wiring.
import ./bearings { Bearings, Contradiction, deduce }
import ./links { Link }
import ./mac { Mac }
import ./places { Placement, place_all }
import ./survey { Survey }
import ./trails { Socket, Trail, changed_socket, evidence }

pub data Chart {
  links: List<Link>,
  // The sockets with an unlisted switch that isn't on a link.
  unlisted: List<Socket>,
  // For each switch, the sockets that lead to it but whose cables are unknown.
  leads: List<List<Socket>>,
  devices: List<Placement>,
  // If the tables fit no tree, the chart has no links, and only possible places.
  contradiction: Contradiction?,
}

pub fn draw(survey: Survey) -> Chart {
  var devices = survey.addresses
  devices.retain((mac, _) => not survey.switches.any(switch => switch.macs.has(mac)))

  own_sockets = survey.switches.map(switch => switch.macs.flat_map(mac => sockets_of(survey, mac)))
  witnesses = devices.map((mac, trails) => witness(survey, mac, trails))
  var contradiction: Contradiction? = none
  known = deduce(own_sockets, witnesses) catch found {
    contradiction = found
    Bearings.unknown(survey.switches.size)
  }

  cables = links.find(known)
  placed = place_all(devices, known, cables)
  Chart {
    links: cables,
    unlisted: placed.unlisted,
    leads: List.filled_by(survey.switches.size, switch => leads_to(switch, known, cables)),
    devices: placed.devices,
    contradiction,
  }
}

fn sockets_of(survey: Survey, mac: Mac) -> List<Socket> {
  trails = survey.addresses.get(mac) else return []
  trails.map(trail => trail.socket())
}

// The router is taken to stay put, as the switches are, so its sightings needn't be from one time.
fn witness(survey: Survey, mac: Mac, trails: [Trail]) -> List<Socket> {
  if mac == survey.router and not changed_socket(trails) { return sockets_of(survey, mac) }
  evidence(trails).map(trail => trail.socket())
}

fn leads_to(switch: Size, known: Bearings, cables: [Link]) -> List<Socket> {
  var sockets = List<Socket>()
  for other in 0..known.switch_count() {
    socket = Socket { switch: other, port: known.port_towards(other, switch) else continue }
    if not cables.any(link => link.has(socket)) { sockets.push(socket) }
  }

  sockets
}

pub fn Chart.link_at(self, socket: Socket) -> read Link? {
  @links.first_where(link => link.has(socket))
}
