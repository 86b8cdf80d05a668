// In these tests, socket 7 of switch 0 has a cable to socket 8 of switch 1.
import ./bearings { deduce }
import ./links { find }
import ./sightings { at, seen }
import ./trails { Port }

// Heard afresh in each round from `first` to `last`.
fn heard(switch: Size, port: Port, first: Size = 0, last: Size = 2) -> Trail {
  Trail { first: seen(at(switch, port), first), last: seen(at(switch, port), last) }
}

fn placed(devices: [List<Trail>], witnesses: [List<Socket>] = []) -> Placements {
  var addresses = Map<Mac, List<Trail>>(), accompanied = Set<(Mac, Socket)>()
  for index, trails in devices { addresses[Mac { bits: index + 1 }] = trails }
  for mac, trails in addresses {
    others = addresses.filter((other, _) => other != mac).values().join([])
    for a in trails {
      if others.any(b => a.socket() == b.socket() and a.was_listed_with(b)) {
        accompanied.add((mac, a.socket()))
      }
    }
  }

  known = deduce([[at(1, 8)], [at(0, 7)]], witnesses)
  place_all(addresses, known, find(known), Set(), accompanied)
}

fn location(trails: List<Trail>) -> Location { placed([trails]).devices[0].location }

test "a device is on the socket that leads to no other switch" {
  expect location([heard(0, 7), heard(1, 2)]) == :located(:socket(at(1, 2)))
}

test "a device that was only heard passing through is given its possible places" {
  expect location([heard(0, 7)]) == :possible([:unlisted(at(0, 7)), :switch(1)])
}

test "a device's socket is remembered after its entry ages out" {
  expect location([heard(0, 7), heard(1, 2, 0, 0)]) == :located(:socket(at(1, 2)))
}

test "a socket that may lead to a switch locates nothing" {
  known = deduce([[], []], [])
  addresses = Map.of_pairs([(Mac { bits: 1 }, List.filled(1, heard(0, 3)))])
  expect place_all(addresses, known, [], Set(), Set()).devices[0].location
    == :possible([:socket(at(0, 3)), :unlisted(at(0, 3)), :switch(1)])
}

test "devices that share a socket are on an unlisted switch" {
  found = placed([[heard(1, 2)], [heard(1, 2, 1, 1)]])
  expect found.unlisted == [at(1, 2)]
  expect found.devices.all(device => device.location == :located(:unlisted(at(1, 2))))
}

test "devices that were never listed together may have taken turns" {
  found = placed([[heard(1, 2, 0, 0)], [heard(1, 2, 1, 2)]])
  expect found.unlisted.is_empty()
  expect found.devices[1].location == :possible([:socket(at(1, 2)), :unlisted(at(1, 2))])
}

test "a laptop that takes the socket that another has left shows no unlisted switch" {
  found = placed([[heard(1, 2, 0, 0), heard(1, 3, 1, 2)], [heard(1, 2, 1, 2)]])
  expect found.unlisted.is_empty()
  expect found.devices[1].location == :possible([:socket(at(1, 2)), :unlisted(at(1, 2))])
}

test "a device in the middle of a cable is on the unlisted switch there" {
  found = placed([[heard(0, 7), heard(1, 8)]], [[at(0, 7), at(1, 8)]])
  expect found.devices[0].location == :located(:unlisted(at(0, 7)))
}

test "a laptop that crossed a cable unnoticed isn't put in the middle of it" {
  expect location([heard(0, 7, 0, 0), heard(1, 8, 2, 2)])
    == :possible([:switch(0), :unlisted(at(0, 7))])
}

test "a laptop that moved is where it was heard last" {
  device = placed([[heard(0, 3, 1, 2), heard(1, 2, 0, 0)]]).devices[0]
  expect device.location == :located(:socket(at(0, 3)))
  expect device.has_moved and device.moved_from == :socket(at(1, 2))
}

test "a laptop that shared its old socket isn't said to have been on it" {
  laptop: List<Trail> = [heard(0, 3, 1, 2), heard(1, 2, 0, 0)]
  expect placed([laptop, [heard(1, 2)], [heard(1, 2)]]).devices[0].moved_from == :unlisted(at(1, 2))
  expect placed([laptop, [heard(1, 2)]]).devices[0].moved_from is none
  expect placed([laptop, [heard(0, 4, 1, 2), heard(1, 2, 0, 0)]]).devices[0].moved_from is none
}

test "a laptop isn't left on its old socket when its new one is unknown" {
  device = placed([[heard(0, 3, 0, 0), heard(0, 7, 1, 2)]]).devices[0]
  expect device.has_moved and device.location == :possible([:unlisted(at(0, 7)), :switch(1)])
}

test "a laptop that moved isn't put on a socket that it may have had before" {
  // Nothing shows whether socket 5 or 6 of switch 0 leads to switch 1.
  known = deduce([[at(1, 8)], []], [])
  trails: List<Trail> = [heard(0, 5, 0, 0), heard(1, 2, 1, 1), heard(0, 6, 2, 2)]
  device = place_all(Map.of_pairs([(Mac { bits: 1 }, trails)]), known, [], Set(), Set()).devices[0]
  expect device.has_moved
  expect device.location == :possible([:socket(at(0, 6)), :unlisted(at(0, 6)), :switch(1)])
}

test "a laptop that has moved isn't taken to have stayed put between two sightings" {
  // It may have gone from socket 3 to switch 1, which wasn't read just then, and come back.
  expect location([heard(0, 3, 0, 0), heard(0, 7, 1, 1), heard(1, 8, 0, 2)])
    == :possible([:switch(0), :unlisted(at(0, 7))])
}

test "a laptop isn't said to have moved from a socket that it may be back on" {
  device = placed([[heard(0, 3, 0, 0), heard(0, 7, 1, 1), heard(1, 8, 2, 2)]]).devices[0]
  expect device.has_moved and device.location == :possible([:switch(0), :unlisted(at(0, 7))])
  expect device.moved_from is none
}

test "after two moves in an unknown order, a laptop may be where either took it" {
  expect location([heard(0, 3, 0, 0), heard(0, 7, 1, 1), heard(1, 2, 0, 0), heard(1, 8, 1, 1)])
    == :possible([:unlisted(at(0, 7)), :switch(1), :switch(0)])
}

test "an address on two sockets at once may be on either" {
  expect location([heard(0, 3), heard(1, 2)]) == :possible([:socket(at(0, 3)), :socket(at(1, 2))])
  device = placed([
    [heard(0, 3, 0, 0), heard(0, 4, 0, 0), heard(0, 3, 1, 1), heard(0, 4, 1, 1)],
  ]).devices[0]
  expect device.location == :possible([:socket(at(0, 3)), :socket(at(0, 4))])
  expect not device.has_moved
}

test "an address that was on two sockets at once can still move to a third" {
  device = placed([
    [heard(0, 3, 0, 0), heard(0, 4, 0, 0), heard(0, 7, 1, 2), heard(1, 2, 1, 2)],
  ]).devices[0]
  expect device.has_moved and device.location == :located(:socket(at(1, 2)))
}

test "one of an address's two places can move, and the other stays possible" {
  doubled = [0, 1, 2].flat_map(round => [heard(0, 3, round, round), heard(0, 7, round, round)])
  device = placed([doubled + [heard(1, 2, 0, 0), heard(1, 4, 1, 2)]]).devices[0]
  expect device.has_moved
    and device.location is :possible(places)
    and places.has(:socket(at(0, 3)))
    and places.has(:socket(at(1, 4)))
    and not places.has(:socket(at(1, 2)))
}
