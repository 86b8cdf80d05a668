// What a record remembers of earlier visits, and what it passes on to the next record.
import ./mac { Mac }
import ./matching { followed_ids, has_moved, later_ids, same_ids }
import ./survey { Survey }
import ./visit { PastDevice, KnownDevice, KnownSwitch, Roster, Visit }

// The rosters of the record's own visit and of each that it has a place from, by their times, with
// `ids` that lead to the switches that there are now.
pub fn rosters(record: Visit, now: [KnownSwitch]) -> Map<Moment, Roster> {
  var earlier = Map.of(record.rosters, roster => (roster.at, roster))
  for each in record.kept + record.last_located {
    // An older record has only the ids.
    _ = earlier.get_or_insert_by(each.visit_at, () => {
      switches = each.switches_read.map(id => KnownSwitch { id, name: id, is_online: true })
      Roster { at: each.visit_at, switches, ids: same_ids(switches, record.switches) }
    })
  }

  ids = later_ids(record.switches, now)
  for _, edit roster in earlier { roster.ids = followed_ids(roster, ids, now) }
  earlier[record.at] = Roster { at: record.at, switches: record.switches, ids }
  earlier
}

fn as_past(visit: Visit, device: KnownDevice) -> PastDevice {
  PastDevice { device, visit_at: visit.at, switches_read: visit.switches_read() }
}

// The record that replaces `before`. `survey` has all that was heard now, even switches' addresses.
pub fn to_save(before: Visit?, now: Visit, survey: Survey) -> Visit {
  // Keeping devices changes nothing else in the record.
  claim result == Visit {
    ..now,
    kept: result.kept,
    last_located: result.last_located,
    rosters: result.rosters,
  }

  // A device that isn't heard is kept as it was, with that visit's time, unless it was on Wi-Fi.
  claim if before is some(last) {
    every device in last.devices {
      if not device.is_on_wifi and not has_address(now, device.mac) {
        any each in result.kept { each.device == device and each.visit_at == last.at }
      }
    }
  }

  // It stays kept, unchanged, until it's heard.
  claim if before is some(last) {
    every each in last.kept {
      if not survey.addresses.has(each.device.mac) { result.kept.has(each) }
    }
  }

  // No other is kept.
  claim if before is some(last) {
    every each in result.kept {
      (last.kept.has(each) and not survey.addresses.has(each.device.mac))
        or (last.devices.has(each.device)
          and not each.device.is_on_wifi
          and not has_address(now, each.device.mac))
    }
  }

  last = before else return now
  still_unheard = last.kept.filter(each => not survey.addresses.has(each.device.mac))

  // Guests on Wi-Fi would fill the record.
  newly_unheard = last.unheard_at(now)
    .filter(device => not device.is_on_wifi)
    .map(device => as_past(last, device))

  kept = still_unheard + newly_unheard
  visits = rosters(last, now.switches)
  last_located = places_to_remember(last, now, kept, visits)
  times = Set.of(kept.map(each => each.visit_at) + last_located.map(each => each.visit_at))
  Visit { ..now, kept, last_located, rosters: visits.values().filter(each => times.has(each.at)) }
}

// Where devices were last located, for those that are vague now, or were before they went off.
fn places_to_remember(
  last: Visit,
  now: Visit,
  kept: [PastDevice],
  visits: Map<Moment, Roster>,
) -> List<PastDevice> {
  off = Set.of(kept.map(each => each.device.mac))
  vague =
    Map.of(now.devices.filter(device => not device.is_located), device => (device.mac, device))
  located = last.last_located
    + last.kept.filter(each => each.device.is_located)
    + last.devices.filter(device => device.is_located).map(device => as_past(last, device))

  last.last_located.filter(each => off.has(each.device.mac)) + located.filter(each => {
    device = vague.get(each.device.mac) else return false
    not has_moved(each.device.spots, device.spots, visits[each.visit_at].ids)
  })
}

// The address is one of the visit's devices, or of its switches.
spec fn has_address(visit: Visit, mac: Mac) -> Bool {
  visit.switch_macs.has(mac) or any device in visit.devices { device.mac == mac }
}
