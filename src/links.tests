import ./bearings { deduce }
import ./sightings { at }

fn joining(sockets: [Socket], has_unlisted: Bool = false) -> Link {
  Link { ends: sockets.map(each => End { switch: each.switch, port: each.port }), has_unlisted }
}

test "a chain has no cable between its ends" {
  found = find(deduce([[at(1, 8)], [at(0, 7), at(2, 5)], [at(1, 4)]], []))
  expect found == [joining([at(0, 7), at(1, 8)]), joining([at(1, 4), at(2, 5)])]
}

test "three switches that all face each other meet at an unlisted one" {
  found = find(deduce([[at(1, 8), at(2, 5)], [at(0, 7), at(2, 5)], [at(0, 7), at(1, 8)]], []))
  expect found == [joining([at(0, 7), at(1, 8), at(2, 5)], has_unlisted: true)]
}

test "a device in the middle of a cable shows an unlisted switch" {
  found = find(deduce([[at(1, 8)], [at(0, 7)]], [[at(0, 7), at(1, 8)]]))
  expect found == [joining([at(0, 7), at(1, 8)], has_unlisted: true)]
}

test "a cable may be known at only one end" {
  ends: List<End> = [End { switch: 0, port: 7 }, End { switch: 1, port: none }]
  expect find(deduce([[], [at(0, 7)]], [])) == [Link { ends, has_unlisted: false }]
}

test "no cable is drawn while two switches could be in either order" {
  expect find(deduce([[at(1, 8), at(2, 5)], [at(0, 7)], [at(0, 7)]], [])).is_empty()
}

test "no cable is drawn between switches that have heard nothing in common" {
  expect find(deduce([[], []], [])).is_empty()
}
