import random
import ./chart { draw }
import ./legend { Legend }
import ./mac { Mac }
import ./memory { to_save }
import ./office { Office, random_office }
import ./recording { record_of }
import ./served
import ./survey { Label, Survey }
import ./trails { Port }
import ./visit { KnownSwitch, Spot }

fn empty() -> Visit {
  switches = ["a", "b"].map(id => KnownSwitch { id, name: id, is_online: true })
  Visit { at: Moment.epoch(), switches, cables: [], unlisted: [], devices: [] }
}

fn spot(switch: Str, port: Port?) -> Spot { Spot { switch, port } }

fn with_device(name: Str?, spots: [Spot], text: Str) -> Visit {
  Visit { ..empty(), devices: [KnownDevice { mac: Mac { bits: 1 }, name, spots, text }] }
}

test "a device is new, moved, renamed or not heard" {
  here = with_device("till", [spot("a", 1)], "here")
  expect between(here, here).is_empty()
  expect between(empty(), here) == ["New: till (00:00:00:00:00:01): here"]
  expect between(here, empty()) == ["Not heard this time: till (00:00:00:00:00:01): was here"]
  expect between(
    here,
    with_device(none, [each(spot("a", 2), spot("b", 1), spot("b", none))], "there"),
  ) == ["Moved: 00:00:00:00:00:01: was here; now there"]
  expect between(here, with_device("pos", [spot("a", 1)], "here"))
    == ["Renamed: pos (00:00:00:00:00:01): was till"]
}

test "a device that may be where it was hasn't moved" {
  sure = with_device(none, [spot("a", 1)], "")
  unsure = with_device(none, [spot("b", 7), spot("a", none)], "")
  expect between(sure, unsure).is_empty() and between(unsure, sure).is_empty()
}

test "a device behind a switch that has just been listed may not have moved" {
  var before = with_device(none, [spot("a", 5)], "here")
  before.switches.truncate(1)
  expect between(before, with_device(none, [spot("b", 3)], "there"))
    == ["New switch: b", "Perhaps moved: 00:00:00:00:00:01: was here; now there"]
}

test "a cable changes if a socket does, but not if one becomes known" {
  visits = [Port.of(8), none, Port.of(9)].map(port => Visit {
    ..empty(),
    cables: [Joint { spots: [spot("a", 5), spot("b", port)], text: "to {port else 0}" }],
  })

  expect between(visits[1], visits[0]).is_empty()
  expect between(visits[0], visits[2])
    == ["Newly found: a link to 9", "No longer found: the link to 8"]
}

test "switches come, go and are renamed" {
  before = Visit {
    ..empty(),
    switches: [
      KnownSwitch { id: "a", name: "A", is_online: true },
      KnownSwitch { id: "b", name: "B", is_online: true },
    ],
    unlisted: [Joint { spots: [spot("b", 1)], text: "on B" }],
  }

  now = Visit {
    ..empty(),
    switches: [
      KnownSwitch { id: "c", name: "C", is_online: true },
      KnownSwitch { id: "a", name: "Z", is_online: false },
    ],
  }

  expect between(before, now) == [
    "New switch: C",
    "Renamed switch: A is now Z",
    "Switch now offline: Z",
    "Switch no longer listed: B",
    "No longer found: the probable unlisted switch on B",
  ]
}

test "in an office where nothing moved, nothing is said to have, whatever aged out" (seed: u32) {
  var rng = random.new(seed)
  office = random_office(edit rng, has_laptops: false)
  var visits = List<Visit>()
  for chance in [0.03, 0.2, 1.0] {
    survey = office.read(edit rng, chance, has_ages: rng.chance(0.7), rounds: 3).survey
    visits.push(record_of(survey, draw(survey), Legend {}, Moment.epoch()))
  }

  for a in visits {
    for b in visits {
      expect between(a, b).filter(line => line.lower_ascii().contains("moved")) == []
    }
  }
}

test "nothing that stayed put is said for sure to have moved, if tables fail or a switch is offline at one visit" (
  seed: u32,
) {
  var rng = random.new(seed)
  office = random_office(edit rng, has_laptops: false)
  if office.listed == 1 { return }

  var visits = List<Visit>()
  for known in [office, office, office.with_one_offline()] {
    survey = served.read(known, edit rng, [0.1, 0.9][rng.below(2)]).survey
    visits.push(record_of(survey, draw(survey), Legend {}, Moment.epoch()))
  }

  for a in visits {
    for b in visits {
      lines = between(a, b)
      expect lines.filter(line => line.starts_with("Moved")) == []
      if a.switches == b.switches { expect not lines.any(line => line.starts_with("Perhaps")) }
    }
  }
}

test "a kept device isn't said for sure to have moved because its switch came and went" (
  seed: u32,
) {
  var rng = random.new(seed)
  office = random_office(edit rng, has_laptops: false)
  if office.listed == 1 { return }

  var record: Visit? = none
  for _ in 0..6 {
    known = if rng.chance(0.4) { office.with_one_offline() } else { office }
    var survey = known.read(edit rng, 0.5, has_ages: true, rounds: 3).survey
    survey.addresses.retain((_, _) => rng.chance(0.6))
    now = record_of(survey, draw(survey), Legend {}, Moment.epoch())
    if record is some(before) {
      expect between(before, now).filter(line => line.starts_with("Moved")) == []
    }

    record = to_save(record, now, survey)
  }
}

test "if only what's known has changed, nothing is renamed, and nothing that's heard is new or gone" (
  seed: u32,
) {
  var rng = random.new(seed)
  office = random_office(edit rng, has_laptops: false)
  if office.listed == 1 { return }

  names = Map.of(office.switches(), switch => (switch.id, "model {rng.below(3)}"))
  var surveys = List<Survey>()
  for known in [
    office,
    office.with_one_offline(),
    Office { ..office.with_one_offline(), offline: [] },
  ] {
    var survey = known.read(edit rng, 0.5, has_ages: true, rounds: 3).survey
    for edit switch in survey.switches { switch.name = names[switch.id] }
    for edit switch in survey.offline { switch.name = names[switch.id] }
    for device in known.devices {
      if rng.chance(0.5) { survey.labels[device.mac] = Label { name: "host", ip: none } }
    }

    surveys.push(survey)
  }

  for a in surveys {
    for b in surveys {
      lines = between(
        record_of(a, draw(a), Legend {}, Moment.epoch()),
        record_of(b, draw(b), Legend {}, Moment.epoch()),
      )
      expect lines.filter(line => line.starts_with("Renamed")) == []

      came_or_went = lines.filter(line => line.starts_with("New:") or line.starts_with("Not heard"))
      for mac in a.addresses.keys().filter(each => b.addresses.has(each)) {
        expect came_or_went.filter(line => line.contains("{mac}")) == []
      }
    }
  }
}
