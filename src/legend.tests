import random
import ./changes
import ./chart { draw }
import ./office { awkward_office }
import ./recording { record_of }
import ./survey { Switch }
import ./trails { Port }
import ./tree
import ./visit { Visit }
import ./warnings

fn switch(id: Str, name: Str) -> Switch { Switch { id, name, macs: [] } }

test "a switch goes by its id, or else by a name that no other has" {
  survey = Survey {
    switches: [
      switch("a", "b"),
      switch("b", "Core"),
      switch("c", "Desk"),
      switch("d", "Desk"),
      switch("e", "Lab"),
      switch("f", "x"),
    ],
    offline: [switch("x", "Lab"), switch("y", "Store")],
  }

  expect ["a", "b", "Core", "d"].filter_map(text => find_switch(survey, text)) == [0, 1, 1, 3]
  expect find_switch(survey, each("Desk", "Lab", "x", "y", "Store", "core")) is none
}

// ## Any boxes, in made-up offices

fn random_survey(edit rng: random.Rng) -> Survey {
  chance = [0.05, 0.3, 1.0][rng.below(3)]
  awkward_office(edit rng).read(edit rng, chance, has_ages: true, rounds: 3).survey
}

// They're put anywhere, so most are wrong. No name is part of another.
fn random_boxes(edit rng: random.Rng, survey: Survey) -> List<KnownBox> {
  var macs = survey.addresses.keys() + [Mac { bits: 0xdead }]
  rng.shuffle(edit macs)
  switches = survey.switches + survey.offline
  List.filled_by(rng.below(12), at => KnownBox {
    name: "<{at}>",
    kind: Kind.all[rng.below(Kind.all.size)],
    clue: if rng.chance(0.4) and macs.pop() is some(mac) {
      :address(mac)
    } else {
      :socket(switches[rng.below(switches.size)].id, Port(rng.between(1, 4)))
    },
  })
}

fn recorded(survey: Survey, chart: Chart, boxes: [KnownBox]) -> Visit {
  record_of(survey, chart, Legend.of(survey, chart, boxes), Moment.epoch())
}

// An unlisted switch is named by its `switch` boxes, or else by its only box, unless it's between
// listed switches or is too much for a phone. Given a record that was made with no boxes, this
// returns each unlisted switch's line in the tree, and the boxes that they have.
fn model(plain: Visit, boxes: [KnownBox]) -> (List<Text>, List<KnownBox>) {
  var lines = List<Text>(), had = List<KnownBox>()
  for joint in plain.unlisted {
    located = plain.devices
      .filter(device => device.text == "the unlisted switch {joint.text}")
      .map(device => device.mac)
    has = boxes.filter(box => match box.clue {
      :address(mac) => located.has(mac)
      :socket(switch, port) => joint.spots.any(spot => spot.switch == switch and spot.port == port)
    })

    var naming = has.filter(box => box.kind is :switch)
    if naming.is_empty() and has.size == 1 and not joint.text.starts_with("between") {
      if has[0].kind is :wifi or located.size < 3 { naming = has }
    }

    count = located.count(mac => not naming.any(box => box.clue == :address(mac)))
    with_count = if count == 0 { "" } else { " with {count.with_noun("device", "devices")}" }
    lines.push(
      if not naming.is_empty() {
        "{naming.map(box => box.name).join(" / ")} ({naming[0].kind.name}){with_count}"
      } else if has.is_empty() {
        "PROBABLE UNLISTED SWITCH{with_count}"
      } else {
        "PROBABLE UNLISTED SWITCH{with_count} (documented here: {has.map(box => box.name).join(" / ")})"
      }
    )

    had.append(has)
  }

  (lines, had)
}

test "the tree and the unseen boxes match a plain model" (seed: u32) {
  var rng = random.new(seed)
  survey = random_survey(edit rng)
  chart = draw(survey)
  plain = recorded(survey, chart, [])
  for _ in 0..10 {
    boxes = random_boxes(edit rng, survey)
    legend = Legend.of(survey, chart, boxes)
    (expected, had) = model(plain, boxes)
    drawn = tree.lines(survey, chart, legend)
      .filter_map(line => copy try line.cut_text(" ── ").1)
      .filter(text => not text.contains(" of box"))
      .map(text => text.replace(", which may be the router itself", ""))
    expect drawn.sorted() == expected.sorted()

    unseen = boxes.filter(
      box => not had.has(box) and match box.clue {
        :address(mac) => plain.devices.all(device => device.mac != mac)
        :socket(switch, port) =>
          plain.devices.all(device => device.text != "{switch} socket {port}")
      }
    )

    expect legend.unseen(chart).map(pin => pin.name) == unseen.map(box => box.name)
  }
}

test "whatever the files say, the same is found, and only a switch that turns probable is a change" (
  seed: u32,
) {
  var rng = random.new(seed)
  survey = random_survey(edit rng)
  chart = draw(survey)
  plain = recorded(survey, chart, [])
  before = recorded(survey, chart, random_boxes(edit rng, survey))
  boxes = random_boxes(edit rng, survey)
  now = recorded(survey, chart, boxes)
  expect now.cables == plain.cables
  expect now.unlisted.map(joint => joint.spots) == plain.unlisted.map(joint => joint.spots)
  expect now.devices.map(each => (each.mac, each.spots))
    == plain.devices.map(each => (each.mac, each.spots))

  gaps = warnings.all(survey, chart, Legend.of(survey, chart, boxes), [], none, before, now)
    .filter(warning => warning.is_gap)
  expect gaps
    == warnings.all(survey, chart, Legend {}, [], none, plain, plain).filter(each => each.is_gap)

  expect changes.between(plain, now, has_boxes: true) == []
  expect changes.between(before, plain, has_boxes: false) == []
  var turned = List<Text>()
  for at, joint in now.unlisted {
    if before.unlisted[at].is_named and not joint.is_named {
      turned.push("Newly found: a probable unlisted switch {joint.text}")
    }
  }

  expect changes.between(before, now, has_boxes: true) == turned
}
