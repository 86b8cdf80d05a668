// The record of a visit, as it's saved to compare with the next one. A place names its switch by
// the id that it had at the visit that the place is from.
import json { Json }
import ./mac { Mac }
import ./trails { Port }
import ./wording { id_suffix }

pub data Visit {
  at: Moment,
  switches: List<KnownSwitch>,
  cables: List<Joint>,
  unlisted: List<Joint>,
  devices: List<KnownDevice>,
  // The addresses that are kept out of `devices`, even if they're heard, for being switches'.
  switch_macs: List<Mac> = [],
  // The switches' other addresses, chiefly offline ones', which help to tell offices apart.
  other_macs: List<Mac> = [],
  // The devices that this visit didn't hear, each as of the last saved visit that did.
  kept: List<PastDevice> = [],
  // The devices that weren't located when they were last heard, each as of the last saved visit
  // that did locate it, for as long as it may still be there.
  last_located: List<PastDevice> = [],
  // The switches of the visits that those two lists are from.
  rosters: List<Roster> = [],
}

pub Visit is Json { is_saved = true }

// Ids are a last resort, since two controllers may well give the same ones.
pub fn Visit.seems_same_office(self, other: Visit) -> Bool {
  macs = @switch_macs + @other_macs
  theirs = other.switch_macs + other.other_macs
  if macs.is_empty() or theirs.is_empty() {
    return @switches.any(a => other.switches.any(b => a.id == b.id))
  }

  macs.any(mac => theirs.has(mac))
}

// The ids of the switches that were listed and online.
pub fn Visit.switches_read(self) -> List<Text> {
  @switches.filter(switch => switch.is_online).map(switch => copy switch.id)
}

pub data KnownSwitch {
  id: Text,
  name: Text,
  is_online: Bool,
  // The addresses that tell it from any other switch.
  macs: List<Mac> = [],
  // The controller had no name for it, so `name` is its id.
  is_nameless: Bool = false,
}

// Its name, without what may have been added to tell it from a namesake.
pub fn KnownSwitch.given_name(self) -> Str { @name.trim_suffix(id_suffix(@id)) }

// A socket, or with no port, any socket of the switch.
pub data Spot { switch: Text, port: Port? }

// A cable or an unlisted switch, and the sockets that it's plugged into.
pub data Joint {
  spots: List<Spot>,
  text: Text,
  // It's an unlisted switch that the visit's boxes accounted for.
  is_named: Bool = false,
}

// The device is at one of `spots`, or on an unlisted switch there. `text` says so in words.
pub data KnownDevice {
  mac: Mac,
  name: Text?,
  // The router had no name for it, so `name` at most says what it is, such as "router".
  is_nameless: Bool = false,
  spots: List<Spot>,
  text: Text,
  is_on_wifi: Bool = false,
  is_located: Bool = false,
}

pub fn KnownDevice.given_name(self) -> Text? {
  if @is_nameless { none } else { @name }
}

// A device as an earlier visit had it.
pub data PastDevice {
  device: KnownDevice,
  visit_at: Moment,
  // The ids of the switches that were read then. It may have been behind any other.
  switches_read: List<Text>,
}

// Records had only kept devices when the field was named.
pub PastDevice is Json { visit_at as "heard_at" }

// For each switch of an earlier visit that a later one lists, its id then and its id later.
pub type LaterIds = Map<Text, Text>

// The switches of a saved visit. `ids` leads from them to those of the record that holds it.
pub data Roster { at: Moment, switches: List<KnownSwitch>, ids: LaterIds }

// This visit's devices that a later one didn't hear.
pub fn Visit.unheard_at(self, later: Visit) -> List<KnownDevice> {
  present = Set.of(later.devices.map(device => device.mac) + later.switch_macs)
  @devices.filter(device => not present.has(device.mac))
}
