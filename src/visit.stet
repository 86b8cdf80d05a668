// The record of a visit, which is saved to compare with the next one. A place names its switch by
// the id that it had at the visit that the place is from.
import json { Json }
import ./mac { Mac }
import ./matching { Roster, has_moved, rosters }
import ./survey { Survey }
import ./trails { Port }
import ./wording { id_suffix }

pub data Visit {
  at: Moment,
  switches: List<KnownSwitch>,
  cables: List<Joint>,
  unlisted: List<Joint>,
  devices: List<KnownDevice>,
  // The addresses that are kept out of `devices`, even if they're heard, for being switches'.
  switch_macs: List<Mac> = [],
  // The switches' other addresses, chiefly offline ones', which help to tell offices apart.
  other_macs: List<Mac> = [],
  // The devices that earlier visits heard, and this one didn't.
  kept: List<KeptDevice> = [],
  // Where a device was last located, if it wasn't when it was last heard, but may still be there.
  last_located: List<KeptDevice> = [],
  // The switches of the visits that those two lists are from.
  rosters: List<Roster> = [],
}

pub Visit is Json { is_saved = true }

// Ids are a last resort, since two controllers may well give the same ones.
pub fn Visit.seems_same_office(self, other: Visit) -> Bool {
  macs = @switch_macs + @other_macs
  theirs = other.switch_macs + other.other_macs
  if macs.is_empty() or theirs.is_empty() {
    return @switches.any(a => other.switches.any(b => a.id == b.id))
  }

  macs.any(mac => theirs.has(mac))
}

// Whether the switch with this id was listed and online.
pub fn Visit.has_read(self, id: Str) -> Bool {
  @switches.any(switch => switch.id == id and switch.is_online)
}

pub fn Visit.switches_read(self) -> List<Text> {
  @switches.filter(switch => switch.is_online).map(switch => copy switch.id)
}

pub data KnownSwitch {
  id: Text,
  name: Text,
  is_online: Bool,
  // The addresses that tell it from any other switch.
  macs: List<Mac> = [],
  // The controller had no name for it, so `name` is its id.
  is_nameless: Bool = false,
}

// Its name, without what may have been added to tell it from a namesake.
pub fn KnownSwitch.given_name(self) -> Str { @name.trim_suffix(id_suffix(@id)) }

// A socket, or with no port, any socket of the switch.
pub data Spot { switch: Text, port: Port? }

// A cable or an unlisted switch, and the sockets that it's plugged into.
pub data Joint {
  spots: List<Spot>,
  text: Text,
  // It's an unlisted switch that the visit's boxes accounted for.
  is_named: Bool = false,
}

// The device is at one of `spots`, or on an unlisted switch there. `text` says so in words.
pub data KnownDevice {
  mac: Mac,
  name: Text?,
  // The router had no name for it, so `name` at most says what it is, such as "router".
  is_nameless: Bool = false,
  spots: List<Spot>,
  text: Text,
  is_on_wifi: Bool = false,
  is_located: Bool = false,
}

pub fn KnownDevice.given_name(self) -> Text? {
  if @is_nameless { none } else { @name }
}

// A device as it was at the last saved visit that heard it, or that located it.
pub data KeptDevice {
  device: KnownDevice,
  heard_at: Moment,
  // The ids of the switches that were read then. It may have been behind any other.
  switches_read: List<Text>,
}

fn Visit.to_keep(self, device: KnownDevice) -> KeptDevice {
  KeptDevice { device, heard_at: @at, switches_read: @switches_read() }
}

// This visit's devices that a later one didn't hear.
pub fn Visit.unheard_at(self, later: Visit) -> List<KnownDevice> {
  present = Set.of(later.devices.map(device => device.mac) + later.switch_macs)
  @devices.filter(device => not present.has(device.mac))
}

// The record that replaces `before`. `survey` has all that was heard now, even switches' addresses.
pub fn to_save(before: Visit?, now: Visit, survey: Survey) -> Visit {
  // Keeping devices changes nothing else in the record.
  claim result == Visit {
    ..now,
    kept: result.kept,
    last_located: result.last_located,
    rosters: result.rosters,
  }

  // A device that isn't heard is kept as it was, with that visit's time, unless it was on Wi-Fi.
  claim if before is some(last) {
    every device in last.devices {
      if not device.is_on_wifi and not now.has_address(device.mac) {
        any each in result.kept { each.device == device and each.heard_at == last.at }
      }
    }
  }

  // It stays kept, unchanged, until it's heard.
  claim if before is some(last) {
    every each in last.kept {
      if not survey.addresses.has(each.device.mac) { result.kept.has(each) }
    }
  }

  // No other is kept.
  claim if before is some(last) {
    every each in result.kept {
      (last.kept.has(each) and not survey.addresses.has(each.device.mac))
        or (last.devices.has(each.device)
          and not each.device.is_on_wifi
          and not now.has_address(each.device.mac))
    }
  }

  last = before else return now
  still_unheard = last.kept.filter(each => not survey.addresses.has(each.device.mac))

  // Guests on Wi-Fi would fill the record.
  newly_unheard =
    last.unheard_at(now).filter(device => not device.is_on_wifi).map(device => last.to_keep(device))

  kept = still_unheard + newly_unheard
  visits = rosters(last, now.switches)
  last_located = places_to_remember(last, now, kept, visits)
  times = Set.of(kept.map(each => each.heard_at) + last_located.map(each => each.heard_at))
  Visit { ..now, kept, last_located, rosters: visits.values().filter(each => times.has(each.at)) }
}

// Where devices were last located, for those that are vague now, or were before they went off.
fn places_to_remember(
  last: Visit,
  now: Visit,
  kept: [KeptDevice],
  visits: Map<Moment, Roster>,
) -> List<KeptDevice> {
  off = Set.of(kept.map(each => each.device.mac))
  vague =
    Map.of(now.devices.filter(device => not device.is_located), device => (device.mac, device))
  located = last.last_located
    + last.kept.filter(each => each.device.is_located)
    + last.devices.filter(device => device.is_located).map(device => last.to_keep(device))

  last.last_located.filter(each => off.has(each.device.mac)) + located.filter(each => {
    device = vague.get(each.device.mac) else return false
    not has_moved(each.device.spots, device.spots, visits[each.heard_at].ids)
  })
}

// The address is one of the visit's devices, or of its switches.
spec fn Visit.has_address(self, mac: Mac) -> Bool {
  @switch_macs.has(mac) or any device in @devices { device.mac == mac }
}
