import ./survey { Switch }

fn switch(id: Str, name: Str) -> Switch { Switch { id, name, macs: [] } }

test "a switch goes by its id, or else by a name that no other has" {
  survey = Survey {
    switches: [
      switch("a", "b"),
      switch("b", "Core"),
      switch("c", "Desk"),
      switch("d", "Desk"),
      switch("e", "Lab"),
      switch("f", "x"),
    ],
    offline: [switch("x", "Lab"), switch("y", "Store")],
  }

  expect ["a", "b", "Core", "d"].filter_map(text => find_switch(survey, text)) == [0, 1, 1, 3]
  expect find_switch(survey, each("Desk", "Lab", "x", "y", "Store", "core")) is none
}
