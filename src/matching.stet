// Works out which switches and places of two visits are the same, since a controller that's set up
// again gives its switches other ids.
import ./trails { Port }
import ./visit { KnownSwitch, LaterIds, Roster, Spot }

pub fn later_ids(before: [KnownSwitch], now: [KnownSwitch]) -> LaterIds {
  matched(before, now, same_ids(before, now))
}

// The roster's ids, once they lead to `now`. `step` leads there from the record's switches. Where
// addresses don't say, a switch is what it was matched with from visit to visit, or if the record
// lacks it, a new one that has its id.
pub fn followed_ids(roster: Roster, step: LaterIds, now: [KnownSwitch]) -> LaterIds {
  var by_id = same_ids(roster.switches, now)
  by_id.retain((id, _) => not roster.ids.has(id) and not is_taken(step, id))
  for id, recorded in roster.ids {
    if step.get(recorded) is some(later) { by_id[id] = later }
  }

  matched(roster.switches, now, by_id)
}

// `by_id` pairs the switches that addresses don't.
fn matched(before: [KnownSwitch], now: [KnownSwitch], by_id: LaterIds) -> LaterIds {
  var ids = LaterIds()
  for was in before {
    if now.filter(switch => share_address(was, switch)) is [only]
        and before.count(other => share_address(other, only)) == 1 {
      ids[was.id] = only.id
    }
  }

  for id, later in by_id {
    if not ids.has(id) and not is_taken(ids, later) { ids[id] = later }
  }

  ids
}

fn share_address(a: KnownSwitch, b: KnownSwitch) -> Bool { a.macs.any(mac => b.macs.has(mac)) }

fn is_taken(ids: LaterIds, id: Str) -> Bool { ids.any((_, later) => later == id) }

pub fn same_ids(before: [KnownSwitch], now: [KnownSwitch]) -> LaterIds {
  both = before.filter(was => now.any(switch => switch.id == was.id))
  Map.of(both, switch => (switch.id, switch.id))
}

// ## Comparing places

pub fn may_be_same(was: Spot, spot: Spot, ids: LaterIds) -> Bool {
  (was.port is none or spot.port is none or was.port == spot.port)
    and ids.get(was.switch) == spot.switch
}

pub fn has_moved(before: [Spot], now: [Spot], ids: LaterIds) -> Bool {
  // It's a move just when there's no socket where the device may have been both times.
  claim if result { are_apart(before, now, ids) }
  claim result or any a in before {
    any b in now {
      ids.get(a.switch) == b.switch and not (a.port is some(x) and b.port is some(y) and x != y)
    }
  }

  not before.any(a => now.any(b => may_be_same(a, b, ids)))
}

pub spec fn are_apart(before: [Spot], now: [Spot], ids: LaterIds) -> Bool {
  every switch: Text, port: Port {
    not (covers(before, switch, port)
      and ids.get(switch) is some(later)
      and covers(now, later, port))
  }
}

spec fn covers(spots: [Spot], switch: Str, port: Port) -> Bool {
  any spot in spots {
    spot.switch == switch and (spot.port is none or spot.port == port)
  }
}
