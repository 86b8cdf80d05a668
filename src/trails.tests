import ./sightings { at, seen }

fn trails_of(sightings: [Sighting]) -> List<Trail> {
  var trails = List<Trail>()
  for sighting in sightings { record(edit trails, sighting) }
  trails
}

fn switches_in_evidence(sightings: [Sighting]) -> List<Size> {
  evidence(trails_of(sightings)).map(trail => trail.socket().switch).sorted()
}

test "an entry that a whole table lacked starts a new trail when it comes back" {
  (first, last) = (seen(at(0, 3), 0, 0s), seen(at(0, 3), 2, 60s))
  expect trails_of([first, last]) == [Trail { first, last: first }, Trail { first: last, last }]
}

test "a round that failed doesn't break a trail" {
  (first, last) = (seen(at(0, 3), 0, 0s), Sighting { ..seen(at(0, 3), 2, 60s), failed_rounds: 1 })
  expect trails_of([first, last]) == [Trail { first, last }]
}

test "a laptop that goes away and comes back leaves three trails" {
  trails = trails_of([seen(at(0, 3), 0, 0s), seen(at(0, 4), 1, 30s), seen(at(0, 3), 2, 60s)])
  expect trails.size == 3 and changed_socket(trails)
  expect trails[2].is_after(trails[1]) and not trails[1].is_after(trails[2])
}

test "switches that both kept hearing an address are evidence together" {
  sightings = [
    seen(at(0, 3), 0, 0s),
    seen(at(0, 3), 1, 30s),
    seen(at(1, 5), 0, 2s),
    seen(at(1, 5), 1, 32s),
  ]
  expect switches_in_evidence(sightings) == [0, 1]
}

test "one sighting counts if the other switch heard the address before and after it" {
  sightings = [
    seen(at(0, 3), 1, 30s),
    seen(at(1, 5), 0, 0s),
    seen(at(1, 5), 1, 0s),
    seen(at(1, 5), 2, 60s),
  ]
  expect switches_in_evidence(sightings) == [0, 1]
}

test "sightings from different times aren't combined, though no move was noticed" {
  expect switches_in_evidence([seen(at(0, 3), 0, 0s), seen(at(1, 5), 1, 30s)]).size == 1
}

test "trails are evidence together just if each certainly began before the other ended" {
  (ends_at, count) = each((1s, 2), (999ms, 1))
  early: List<Sighting> = [seen(at(0, 3), 0, each(-60s, -10s)), seen(at(0, 3), 1, ends_at)]
  expect switches_in_evidence(early + [seen(at(1, 5), 0, 0s), seen(at(1, 5), 1, 30s)]).size == count
}

test "another switch's trail is later just if its window is wholly later" {
  (time, is_later) = each((1001ms, true), (1s, false))
  trails = trails_of([seen(at(0, 3), 0, 0s), seen(at(1, 5), 0, time)])
  expect trails[1].is_after(trails[0]) == is_later and not trails[0].is_after(trails[1])
}

test "an old entry isn't combined with a new one, though both are in every round" {
  sightings = [
    seen(at(0, 3), 0, -90s),
    seen(at(0, 3), 1, -90s),
    seen(at(1, 5), 0, 0s),
    seen(at(1, 5), 1, 30s),
  ]
  expect switches_in_evidence(sightings) == [1]
}

test "an address that's known to have moved is no evidence" {
  sightings = [
    seen(at(0, 3), 0, 0s),
    seen(at(0, 4), 1, 30s),
    seen(at(1, 5), 0, 0s),
    seen(at(1, 5), 1, 30s),
  ]
  expect switches_in_evidence(sightings).is_empty()
}

test "sockets on different pages are doubled, unless just the second is listed again" {
  sightings: List<Sighting> = [seen(at(0, 3), 0, 0s), Sighting { ..seen(at(0, 4), 0, 0s), page: 1 }]
  expect doubled_sockets(trails_of(sightings)).size == 2
  expect doubled_sockets(trails_of(sightings + [Sighting { ..seen(at(0, 4), 1, 30s), page: 2 }]))
    .is_empty()
  expect doubled_sockets(
    trails_of(sightings + [Sighting { ..seen(at(0, 3), 1, 30s), page: 2 }])
  ).size == 2
}
