// Compares two visits.
import time
import ./trails { Port }
import ./visit { Joint, KeptDevice, KnownDevice, Spot, Visit }

// `has_boxes` says whether this visit was given a file of boxes.
pub fn between(before: Visit, now: Visit, has_boxes: Bool = false) -> List<Text> {
  switch_changes(before, now) + joint_changes(before, now, has_boxes) + device_changes(before, now)
}

fn switch_changes(before: Visit, now: Visit) -> List<Text> {
  var lines = List<Text>()
  for switch in now.switches {
    was = before.switches.first_where(each => each.id == switch.id) else {
      lines.push("New switch: {switch.name}")
      continue
    }

    if was.given_name() != switch.given_name() {
      lines.push("Renamed switch: {was.name} is now {switch.name}")
    }

    if was.is_online != switch.is_online {
      lines.push(
        "Switch {if switch.is_online { "back online" } else { "now offline" }}: {switch.name}"
      )
    }
  }

  for was in before.switches {
    if now.switches.all(each => each.id != was.id) {
      lines.push("Switch no longer listed: {was.name}")
    }
  }

  lines
}

// A cable that isn't found may still be there, so these lines only say what was found.
fn joint_changes(before: Visit, now: Visit, has_boxes: Bool) -> List<Text> {
  // With a file, it's news that the boxes no longer account for a switch. Without one, it isn't.
  known = if has_boxes { probable(before) } else { copy before.unlisted }
  unmatched(now.cables, before.cables, "Newly found: a link")
    + unmatched(before.cables, now.cables, "No longer found: the link")
    + unmatched(probable(now), known, "Newly found: a probable unlisted switch")
    + unmatched(probable(before), now.unlisted, "No longer found: the probable unlisted switch")
}

fn probable(visit: Visit) -> List<Joint> { visit.unlisted.filter(joint => not joint.is_named) }

fn unmatched(joints: [Joint], others: [Joint], heading: Str) -> List<Text> {
  joints
    .filter(joint => not others.any(other => may_be_same_joint(joint, other)))
    .map(joint => "{heading} {joint.text}")
}

fn may_be_same_joint(a: Joint, b: Joint) -> Bool {
  a.spots.size == b.spots.size and a.spots.all(x => b.spots.any(y => may_be_same(x, y)))
}

fn may_be_same(a: Spot, b: Spot) -> Bool {
  a.switch == b.switch and (a.port is none or b.port is none or a.port == b.port)
}

fn device_changes(before: Visit, now: Visit) -> List<Text> {
  // No device that the record has is called new, however long it has been off.
  claim before new_line(new) {
    (every was in before.devices { was.mac != new.mac })
      and every each in before.kept { each.device.mac != new.mac }
  }

  earlier = Map.of(before.devices, device => (device.mac, device))
  kept = Map.of(before.kept, each => (each.device.mac, each))
  var lines = List<Text>(), new_on_wifi = 0, unheard_on_wifi = 0
  for device in now.devices.sorted_by(each => each.mac) {
    if earlier.get(device.mac) is some(was) {
      if has_moved(was.spots, device.spots) and not (was.is_on_wifi and device.is_on_wifi) {
        lines.push(move_line(was, before.switches_read(), device, now))
      }

      if rename_line(was, device) is some(line) { lines.push(line) }
    } else if kept.get(device.mac) is some(last) {
      lines.push(return_line(last, device, now))
      if rename_line(last.device, device) is some(line) { lines.push(line) }
    } else if not before.switch_macs.has(device.mac) {
      if device.is_on_wifi { new_on_wifi += 1 } else { lines.push(new_line(device)) }
    }
  }

  for was in before.unheard_at(now).sorted_by(each => each.mac) {
    if was.is_on_wifi {
      unheard_on_wifi += 1
    } else {
      lines.push("Not heard this time: {title(was)}: was {was.text}")
    }
  }

  if new_on_wifi > 0 or unheard_on_wifi > 0 {
    lines.push("On Wi-Fi: {new_on_wifi} new, {unheard_on_wifi} not heard this time")
  }

  lines
}

fn new_line(device: KnownDevice) -> Text { "New: {title(device)}: {device.text}" }

fn return_line(last: KeptDevice, device: KnownDevice, now: Visit) -> Text {
  line = if has_moved(last.device.spots, device.spots) {
    move_line(last.device, last.switches_read, device, now)
  } else {
    "Back: {title(device)}: {device.text}"
  }

  "{line} (last heard {time.date(last.heard_at)})"
}

// `read_then` has the ids of the switches that were read at the visit that `was` is from.
fn move_line(was: KnownDevice, read_then: [Text], device: KnownDevice, now: Visit) -> Text {
  // A switch that was unlisted or offline at one visit hid what was behind it.
  is_sure =
    (was.spots + device.spots).all(spot => read_then.has(spot.switch) and now.has_read(spot.switch))
  heading = if is_sure { "Moved" } else { "Perhaps moved" }
  "{heading}: {title(device)}: was {was.text}; now {device.text}"
}

fn rename_line(was: KnownDevice, device: KnownDevice) -> Text? {
  name = try was.given_name()
  if (try device.given_name()) == name { return none }
  "Renamed: {title(device)}: was {name}"
}

fn has_moved(before: [Spot], now: [Spot]) -> Bool {
  // It's a move just when there's no socket where the device may have been both times.
  claim if result {
    every switch: Text, port: Port {
      not (covers(before, switch, port) and covers(now, switch, port))
    }
  }

  claim result or any a in before {
    any b in now {
      a.switch == b.switch and not (a.port is some(x) and b.port is some(y) and x != y)
    }
  }

  not before.any(a => now.any(b => may_be_same(a, b)))
}

spec fn covers(spots: [Spot], switch: Str, port: Port) -> Bool {
  any spot in spots {
    spot.switch == switch and (spot.port is none or spot.port == port)
  }
}

fn title(device: KnownDevice) -> Text {
  if device.name is some(name) { "{name} ({device.mac})" } else { "{device.mac}" }
}
