// What a record remembers of earlier visits, and what it passes on to the next record.
import ./mac { Mac }
import ./matching { followed_ids, has_moved, later_ids, same_ids }
import ./survey { Survey }
import ./visit { KnownDevice, KnownSwitch, LaterIds, PastDevice, Roster, Visit }

// Gives a record that has just been opened a roster for each visit that it has a device from, which
// the rest of this module relies on. An older record has only those visits' ids to make them from.
pub fn with_every_roster(take record: Visit) -> Visit {
  times = Set.of(record.rosters.map(roster => roster.at))
  var missing = Map<Moment, Roster>()
  for each in past_devices(record) {
    if times.has(each.visit_at) or missing.has(each.visit_at) { continue }
    switches = each.switches_read.map(id => KnownSwitch { id, name: id, is_online: true })
    ids = same_ids(switches, record.switches)
    missing[each.visit_at] = Roster { at: each.visit_at, switches, ids }
  }

  record.rosters.append(missing.values())
  record
}

fn past_devices(record: Visit) -> List<read PastDevice> {
  var all = List<read PastDevice>()
  for each in record.kept { all.push(each) }
  for each in record.last_located { all.push(each) }
  all
}

// The record's rosters and one for its own visit, by their times, with `ids` that lead to `now`.
fn rosters(record: Visit, now: Visit) -> Map<Moment, Roster> {
  step = later_ids(record.switches, now.switches)
  var by_time = Map.of(record.rosters, roster => (roster.at, roster))
  for _, edit roster in by_time { roster.ids = followed_ids(roster, step, now.switches) }
  by_time[record.at] = Roster { at: record.at, switches: record.switches, ids: step }
  by_time
}

// ## Looking back

// An earlier visit, as it bears on this one.
pub data EarlierVisit {
  at: Moment,
  // These lead from its switches to this visit's.
  ids: LaterIds,
  // The switches that it read, by the ids that they have now.
  switches_read: Set<Text>,
}

fn EarlierVisit.new(at: Moment, take ids: LaterIds, read_then: [Text]) -> EarlierVisit {
  switches_read = Set.of(read_then.filter_map(id => copy ids.get(id)))
  EarlierVisit { at, ids, switches_read }
}

// The visit that saved the record.
pub fn EarlierVisit.of(record: Visit, now: Visit) -> EarlierVisit {
  EarlierVisit(record.at, later_ids(record.switches, now.switches), record.switches_read())
}

// The visits that a record's past devices are from. If a clock gave two of them the same time, they
// have one roster, so it takes a device's own list to say which switches its visit read.
pub type PastVisits { visits: Map<(Moment, List<Text>), EarlierVisit> }

pub fn PastVisits.of(record: Visit, now: Visit) -> PastVisits {
  by_time = rosters(record, now)
  var visits = Map<(Moment, List<Text>), EarlierVisit>()
  for each in past_devices(record) {
    _ = visits.get_or_insert_by((each.visit_at, each.switches_read), () => {
      EarlierVisit(each.visit_at, by_time[each.visit_at].ids, each.switches_read)
    })
  }

  PastVisits { visits }
}

pub fn PastVisits.visit_of(self, past: PastDevice) -> read EarlierVisit {
  @visits[(past.visit_at, past.switches_read)]
}

// ## Carrying forward

fn as_past(visit: Visit, device: KnownDevice) -> PastDevice {
  PastDevice { device, visit_at: visit.at, switches_read: visit.switches_read() }
}

// The record that replaces `before`. `survey` has all that was heard now, even switches' addresses.
pub fn to_save(before: Visit?, now: Visit, survey: Survey) -> Visit {
  // Keeping devices changes nothing else in the record.
  claim result == Visit {
    ..now,
    kept: result.kept,
    last_located: result.last_located,
    rosters: result.rosters,
  }

  // A device that isn't heard is kept as it was, with that visit's time, unless it was on Wi-Fi.
  claim if before is some(last) {
    every device in last.devices {
      if not device.is_on_wifi and not has_address(now, device.mac) {
        any each in result.kept { each.device == device and each.visit_at == last.at }
      }
    }
  }

  // It stays kept, unchanged, until it's heard.
  claim if before is some(last) {
    every each in last.kept {
      if not survey.addresses.has(each.device.mac) { result.kept.has(each) }
    }
  }

  // No other is kept.
  claim if before is some(last) {
    every each in result.kept {
      (last.kept.has(each) and not survey.addresses.has(each.device.mac))
        or (last.devices.has(each.device)
          and not each.device.is_on_wifi
          and not has_address(now, each.device.mac))
    }
  }

  last = before else return now
  still_unheard = last.kept.filter(each => not survey.addresses.has(each.device.mac))

  // Guests on Wi-Fi would fill the record.
  newly_unheard = last.unheard_at(now)
    .filter(device => not device.is_on_wifi)
    .map(device => as_past(last, device))

  kept = still_unheard + newly_unheard
  visits = rosters(last, now)
  last_located = places_to_remember(last, now, kept, visits)
  times = Set.of(kept.map(each => each.visit_at) + last_located.map(each => each.visit_at))
  Visit { ..now, kept, last_located, rosters: visits.values().filter(each => times.has(each.at)) }
}

// Where devices were last located, for those that are vague now, or were before they went off.
fn places_to_remember(
  last: Visit,
  now: Visit,
  kept: [PastDevice],
  visits: Map<Moment, Roster>,
) -> List<PastDevice> {
  off = Set.of(kept.map(each => each.device.mac))
  vague =
    Map.of(now.devices.filter(device => not device.is_located), device => (device.mac, device))
  located = last.last_located
    + last.kept.filter(each => each.device.is_located)
    + last.devices.filter(device => device.is_located).map(device => as_past(last, device))

  last.last_located.filter(each => off.has(each.device.mac)) + located.filter(each => {
    device = vague.get(each.device.mac) else return false
    not has_moved(each.device.spots, device.spots, visits[each.visit_at].ids)
  })
}

// The address is one of the visit's devices, or of its switches.
spec fn has_address(visit: Visit, mac: Mac) -> Bool {
  visit.switch_macs.has(mac) or any device in visit.devices { device.mac == mac }
}
