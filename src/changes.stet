// Compares two visits.
import time
import ./matching { are_apart, has_moved, may_be_same }
import ./memory { EarlierVisit, PastVisits }
import ./visit { Joint, KnownDevice, LaterIds, Visit }

// `has_boxes` says whether this visit was given a file of boxes.
pub fn between(before: Visit, now: Visit, has_boxes: Bool = false) -> List<Text> {
  last = EarlierVisit.of(before, now)
  switch_changes(before, now, last.ids)
    + joint_changes(before, now, last.ids, has_boxes)
    + device_changes(before, now, last)
}

fn switch_changes(before: Visit, now: Visit, ids: LaterIds) -> List<Text> {
  var lines = List<Text>()
  for switch in now.switches {
    was = before.switches.first_where(each => ids.get(each.id) == switch.id) else {
      lines.push("New switch: {switch.name}")
      continue
    }

    if was.given_name() != switch.given_name() and not (was.is_nameless and switch.is_nameless) {
      lines.push("Renamed switch: {was.name} is now {switch.name}")
    }

    if was.is_online != switch.is_online {
      lines.push(
        "Switch {if switch.is_online { "back online" } else { "now offline" }}: {switch.name}"
      )
    }
  }

  for was in before.switches {
    if not ids.has(was.id) { lines.push("Switch no longer listed: {was.name}") }
  }

  lines
}

// A cable that isn't found may still be there, so these lines only say what was found.
fn joint_changes(before: Visit, now: Visit, ids: LaterIds, has_boxes: Bool) -> List<Text> {
  // With a file, it's news that the boxes no longer account for a switch. Without one, it isn't.
  known = if has_boxes { probable(before) } else { copy before.unlisted }
  found(before.cables, now.cables, ids, "a link")
    + lost(before.cables, now.cables, ids, "the link")
    + found(known, probable(now), ids, "a probable unlisted switch")
    + lost(probable(before), now.unlisted, ids, "the probable unlisted switch")
}

fn probable(visit: Visit) -> List<Joint> { visit.unlisted.filter(joint => not joint.is_named) }

fn found(before: [Joint], now: [Joint], ids: LaterIds, noun: Str) -> List<Text> {
  now
    .filter(joint => not before.any(was => may_be_same_joint(was, joint, ids)))
    .map(joint => "Newly found: {noun} {joint.text}")
}

fn lost(before: [Joint], now: [Joint], ids: LaterIds, noun: Str) -> List<Text> {
  before
    .filter(was => not now.any(joint => may_be_same_joint(was, joint, ids)))
    .map(was => "No longer found: {noun} {was.text}")
}

fn may_be_same_joint(was: Joint, joint: Joint, ids: LaterIds) -> Bool {
  was.spots.size == joint.spots.size
    and was.spots.all(a => joint.spots.any(b => may_be_same(a, b, ids)))
}

fn device_changes(before: Visit, now: Visit, last: EarlierVisit) -> List<Text> {
  // No device that the record has is called new, however long it has been off.
  claim before new_line(new) {
    (every was in before.devices { was.mac != new.mac })
      and every each in before.kept { each.device.mac != new.mac }
  }

  earlier = Map.of(before.devices, device => (device.mac, device))
  kept = Map.of(before.kept, each => (each.device.mac, each))
  located = Map.of(before.last_located, each => (each.device.mac, each))
  visits = PastVisits.of(before, now)
  var lines = List<Text>(), new_on_wifi = 0, unheard_on_wifi = 0
  for device in now.devices.sorted_by(each => each.mac) {
    since_located = if located.get(device.mac) is some(past) {
      late_move_line(past.device, visits.visit_of(past), device, now)
    } else {
      none
    }

    if earlier.get(device.mac) is some(was) {
      if is_move_to_report(was, last, device) {
        lines.push(move_line(was, last, device, now))
      } else if since_located is some(line) {
        lines.push(line)
      }

      if rename_line(was, device) is some(line) { lines.push(line) }
    } else if kept.get(device.mac) is some(past) {
      lines.push(return_line(past.device, visits.visit_of(past), device, now, since_located))
      if rename_line(past.device, device) is some(line) { lines.push(line) }
    } else if not before.switch_macs.has(device.mac) {
      if device.is_on_wifi { new_on_wifi += 1 } else { lines.push(new_line(device)) }
    }
  }

  for was in before.unheard_at(now).sorted_by(each => each.mac) {
    if was.is_on_wifi {
      unheard_on_wifi += 1
    } else {
      lines.push("Not heard this time: {title(was)}: was {was.text}")
    }
  }

  if new_on_wifi > 0 or unheard_on_wifi > 0 {
    lines.push("On Wi-Fi: {new_on_wifi} new, {unheard_on_wifi} not heard this time")
  }

  lines
}

fn new_line(device: KnownDevice) -> Text { "New: {title(device)}: {device.text}" }

// From here on, `was` is a device as the visit `then` had it, and `device` is as it is now.
fn is_move_to_report(was: KnownDevice, then: EarlierVisit, device: KnownDevice) -> Bool {
  has_moved(was.spots, device.spots, then.ids) and not (was.is_on_wifi and device.is_on_wifi)
}

// The line for a device that can't be where it was last located, though vaguer visits came since.
fn late_move_line(was: KnownDevice, then: EarlierVisit, device: KnownDevice, now: Visit) -> Text? {
  if not is_move_to_report(was, then, device) { return none }
  "{move_line(was, then, device, now)} (last located {time.date(then.at)})"
}

// The line for a kept device. `since_located` takes the place of "Back".
fn return_line(
  was: KnownDevice,
  then: EarlierVisit,
  device: KnownDevice,
  now: Visit,
  since_located: Text?,
) -> Text {
  since = "(last heard {time.date(then.at)})"
  if has_moved(was.spots, device.spots, then.ids) {
    return "{move_line(was, then, device, now)} {since}"
  }

  since_located else "Back: {title(device)}: {device.text} {since}"
}

fn move_line(was: KnownDevice, then: EarlierVisit, device: KnownDevice, now: Visit) -> Text {
  // No line says that a device moved if it may be where that line says it was.
  proved require are_apart(was.spots, device.spots, then.ids)

  // A switch that was unlisted or offline at one visit hid what was behind it.
  at_both = now.switches_read().filter(id => then.switches_read.has(id))
  is_sure = was.spots.all(spot => then.ids.get(spot.switch) is some(id) and at_both.has(id))
    and device.spots.all(spot => at_both.has(spot.switch))
  heading = if is_sure { "Moved" } else { "Perhaps moved" }
  "{heading}: {title(device)}: was {was.text}; now {device.text}"
}

fn rename_line(was: KnownDevice, device: KnownDevice) -> Text? {
  name = try was.given_name()
  if (try device.given_name()) == name { return none }
  "Renamed: {title(device)}: was {name}"
}

fn title(device: KnownDevice) -> Text {
  if device.name is some(name) { "{name} ({device.mac})" } else { "{device.mac}" }
}
