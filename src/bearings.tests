import ./sightings { at }

test "a switch that hears another's address knows the way to it, but not the way back" {
  found = deduce([[], [at(0, 7)]], [])
  expect found.port_towards(0, 1) == 7 and found.port_towards(1, 0) is none
  expect found.is_edge(at(0, 2)) and not found.is_edge(at(0, 7)) and not found.is_edge(at(1, 2))
}

test "an address from elsewhere shows the way back" {
  expect deduce([[], [at(0, 7)]], [[at(0, 1), at(1, 8)]]).port_towards(1, 0) == 8
}

test "switches that never hear each other are joined by what they both hear" {
  found = deduce([[], []], [[at(0, 1), at(1, 8)], [at(0, 7), at(1, 2)], [at(0, 7), at(1, 3)]])
  expect found.port_towards(0, 1) == 7 and found.port_towards(1, 0) == 8
}

test "two addresses that fit either order leave both open" {
  found = deduce([[], []], [[at(0, 1), at(1, 8)], [at(0, 7), at(1, 2)]])
  expect found.port_towards(0, 1) is none
  expect found.may_lead_to(at(0, 1), 1) and found.may_lead_to(at(0, 7), 1)
  expect found.is_edge(at(0, 4))
}

test "what's known of one pair carries along a chain" {
  found = deduce([[at(1, 8)], [at(0, 7), at(2, 5)], [at(1, 4)]], [])
  expect found.port_towards(0, 2) == 7 and found.port_towards(2, 0) == 5
}

test "an address that two switches each hear from the other's side is between them" {
  expect deduce([[at(1, 8)], [at(0, 7)]], [[at(0, 7), at(1, 8)]]).has_address_between(0, 1)
  expect not deduce([[at(1, 8)], [at(0, 7)]], [[at(0, 7)]]).has_address_between(0, 1)
}

test "tables that fit no tree are a contradiction" {
  expect deduce([[at(1, 8)], [at(0, 7)]], [[at(0, 1), at(1, 2)]]) fails Contradiction { a: 0, b: 1 }
}

test "a switch that was heard on two sockets is a contradiction" {
  expect deduce([[], [at(0, 7), at(0, 6)]], []) fails Contradiction { a: 0, b: 1 }
}
