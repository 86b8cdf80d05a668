// Turns a survey into a chart of the office's wiring.
import ./bearings { Bearings, Contradiction, Row, Tree, deduce, explains, lead_to }
import ./links { Link }
import ./mac { Mac }
import ./places { Placement, heard_only, heard_several, place_all }
import ./reality {
  Reality, frozen, frozen_explains, is_last_hop, is_part_of, last_hop_hears_no_switch, meet,
  real_in_whole, unsplit_trails_meet,
}
import ./survey { Survey, Switch }
import ./trails { Socket, Trail, evidence, was_heard_on }

pub data Chart {
  links: List<Link>,
  // The sockets with an unlisted switch that isn't on a link.
  unlisted: List<Socket>,
  // For each switch, the sockets that lead to it but whose cables are unknown.
  leads: List<List<Socket>>,
  devices: List<Placement>,
  // If the tables fit no tree, the chart has no links, and only possible places.
  contradiction: Contradiction?,
}

pub fn draw(survey: Survey) -> Chart {
  // However the devices move, and whatever ages out, each cable that's drawn is there, and so is
  // each unlisted switch that's drawn on one.
  claim every real: Reality {
    if real.explains(survey) {
      result.contradiction is none and every link in result.links { link.is_real(real.tree) }
    }
  }

  // Each address that was heard comes once, unless it's a listed switch's own.
  claim result.devices.map(device => device.mac)
    == survey.addresses.keys().filter(mac => not survey.is_switch(mac))

  // A device is never put on a socket because its traffic passed through on the way to another
  // listed switch, or along with another address's.
  claim every real: Reality {
    if real.explains(survey) {
      every device in result.devices {
        if device.location is :located(:socket(socket)) {
          is_last_hop(real.tree, socket) and heard_only(survey.addresses, socket, device.mac)
        }
      }
    }
  }

  // Nor is it put on a socket that it may share with the address of a row that was skipped.
  claim every device in result.devices {
    if device.location is :located(:socket(socket)) { not survey.doubted.has(socket) }
  }

  // An unlisted switch is only drawn on a socket whose addresses no listed switch accounts for.
  claim every real: Reality {
    if real.explains(survey) {
      every socket in result.unlisted {
        is_last_hop(real.tree, socket) and heard_several(survey.addresses, socket)
      }
    }
  }

  // A device is only put on an unlisted switch that's drawn, or said to have moved from one. Unless
  // that's on a link, a round listed the device there together with another address.
  claim every device in result.devices {
    every socket: Socket {
      if device.location == :located(:unlisted(socket)) or device.moved_from == :unlisted(socket) {
        (result.unlisted.has(socket) and survey.accompanied.has((device.mac, socket)))
          or result.links.any(link => link.has_unlisted and link.has(socket))
      }
    }
  }

  // A device is never said to have moved from where it may be.
  claim every device in result.devices { device.is_clear_of_old_place() }

  // A switch is really behind each socket that's said to lead to it.
  claim every real: Reality {
    if real.explains(survey) {
      result.leads.size == real.tree.count
        and every switch, sockets in result.leads { lead_to(sockets, real.tree.rows[switch]) }
    }
  }

  var devices = survey.addresses
  devices.retain((mac, _) => not survey.is_switch(mac))

  own_sockets = survey.switches.map(switch => sockets_hearing(survey, switch))
  fixed = fixed_bearings(survey, own_sockets)
  witnesses = devices.map((mac, trails) => witness(survey, fixed, mac, trails))

  // Each witness was in one place, so some tree explains all that the deduction is given.
  prove every real: Reality {
    if real.explains(survey) {
      explains(frozen(real.tree, witnesses), own_sockets, witnesses)
        and is_part_of(frozen(real.tree, witnesses), real.tree)
    }
  } by {
    // The sockets that heard a switch really lead to it.
    prove every at in 0..own_sockets.size { lead_to(own_sockets[at], real.tree.rows[at]) }
    frozen_explains(real.tree, own_sockets, witnesses)
  }

  var contradiction: Contradiction? = none
  known = deduce(own_sockets, witnesses) catch found {
    contradiction = found
    Bearings.unknown(survey.switches.size)
  }

  cables = links.find(known)
  prove every real: Reality {
    if real.explains(survey) {
      contradiction is none and every link in cables { link.is_real(real.tree) }
    }
  } by {
    prove every link in cables { link.is_real(real.tree) } by {
      real_in_whole(frozen(real.tree, witnesses), real.tree, link)
    }
  }

  placed = place_all(devices, known, cables, survey.doubted, survey.accompanied)

  // Placing never sees the switches' own addresses, but no edge socket can have heard one.
  prove every real: Reality, socket: Socket {
    if real.explains(survey)
        and known.is_edge(socket)
        and any _, trails in survey.addresses { was_heard_on(trails, socket) } {
      is_last_hop(real.tree, socket) and every mac, trails in survey.addresses {
        if was_heard_on(trails, socket) { devices.has(mac) }
      }
    }
  } by {
    prove socket.switch < real.tree.count
    last_hop_hears_no_switch(real, survey, socket)
  }

  Chart {
    links: cables,
    unlisted: placed.unlisted,
    leads: List.filled_by(survey.switches.size, switch => leads_to(switch, known, cables)),
    devices: placed.devices,
    contradiction,
  }
}

// The sockets that heard one of the switch's own addresses.
fn sockets_hearing(survey: Survey, switch: Switch) -> List<Socket> {
  claim every real: Reality, at: Size {
    if real.explains(survey) and survey.switches.get(at) == switch {
      lead_to(result, real.tree.rows[at])
    }
  }

  switch.macs.flat_map(mac => sockets_of(survey, mac))
}

fn sockets_of(survey: Survey, mac: Mac) -> List<Socket> {
  claim every real: Reality, place: Row {
    if real.explains(survey) and real.stays_at(mac, place) {
      lead_to(result, place) and (result.is_empty() or real.tree.rows.has(place))
    }
  }

  trails = survey.addresses.get(mac) else return []
  trails.map(trail => trail.socket())
}

// What follows from the switches and the router alone, which no laptop can upset.
fn fixed_bearings(survey: Survey, own_sockets: [List<Socket>]) -> Bearings {
  unknown = Bearings.unknown(survey.switches.size)
  var witnesses = List<List<Socket>>()
  if survey.router is some(mac)
      and not survey.is_switch(mac)
      and survey.addresses.get(mac) is some(trails) {
    witnesses.push(witness(survey, unknown, mac, trails))
  }

  // The full deduction is given all of this too, and reports the contradiction.
  deduce(own_sockets, witnesses) catch _ { unknown }
}

// The sockets that heard an address in one place.
fn witness(survey: Survey, fixed: Bearings, mac: Mac, trails: [Trail]) -> List<Socket> {
  // Sightings from before and after a move are never combined.
  claim every real: Reality {
    if real.explains(survey) and real.left_all(mac, trails) { meet(real.tree, result) }
  }

  // An address that was in two places may have gone away and come back within a trail.
  if not fixed.can_all_agree(trails) { return [] }

  // The router is taken to stay put, as the switches are, so its sightings needn't be from one
  // time.
  if mac == survey.router { return sockets_of(survey, mac) }
  picked = evidence(trails)
  sockets = picked.map(trail => trail.socket())
  prove every real: Reality {
    if real.explains(survey) and real.left_all(mac, trails) { meet(real.tree, sockets) }
  } by {
    unsplit_trails_meet(real, mac, picked, sockets)
  }

  sockets
}

fn leads_to(switch: Size, known: Bearings, cables: [Link]) -> List<Socket> {
  claim every tree: Tree {
    if known.fit(tree) and switch < tree.count { lead_to(result, tree.rows[switch]) }
  }

  var sockets = List<Socket>()
  for other in 0..known.switch_count() {
    socket = Socket { switch: other, port: known.port_towards(other, switch) else continue }
    if not cables.any(link => link.has(socket)) { sockets.push(socket) }
  }

  sockets
}

pub fn Chart.link_at(self, socket: Socket) -> read Link? {
  @links.first_where(link => link.has(socket))
}
