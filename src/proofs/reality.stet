// The steps from a true survey to a tree that explains what the deduction is given.
part of reality

// ## From trails to one place

// Trails that no move can split were all true at one moment.
pub proof fn unsplit_trails_meet(reality: Reality, mac: Mac, trails: [Trail], sockets: [Socket]) {
  require reality.left_all(mac, trails) and no_move_splits(trails) and reality.tree.rows.size > 0
  require every socket in sockets {
    any trail in trails { trail.socket() == socket }
  }

  claim meet(reality.tree, sockets)

  // The last trail to have certainly begun is true at a moment that's inside all the others.
  if trails.find_max_by(trail => trail.first.heard.latest) is some(at) {
    newest = trails[at]
    prove every first: Duration, last: Duration {
      if newest.first.heard.holds(first)
          and newest.last.heard.holds(last)
          and first <= last
          and (every time: Duration {
            if first <= time <= last { reality.is_behind(mac, newest.socket(), time) }
          }) {
        meet(reality.tree, sockets)
      }
    } by {
      moment = min(last, newest.first.heard.latest)
      prove every other in 0..trails.size {
        reality.is_behind(mac, trails[other].socket(), moment)
      } by {
        if other != at {
          prove trails[other].first.heard.latest <= newest.last.heard.earliest
          prove newest.first.heard.latest <= trails[other].last.heard.earliest
          prove reality.left(mac, trails[other])
        }
      }

      prove lead_to(sockets, reality.place(mac, moment))
    }

    prove reality.left(mac, newest)
  } else {
    prove lead_to(sockets, reality.tree.rows[0])
  }
}

// All the trails of an address that never moves lead to its place.
pub proof fn still_trails_lead_to(reality: Reality, mac: Mac, trails: [Trail], place: Row) {
  require reality.left_all(mac, trails) and reality.stays_at(mac, place)
  claim every trail in trails {
    reality.tree.rows.has(place)
      and trail.socket().switch < place.size
      and place[trail.socket().switch] == :out(trail.socket().port)
  }
}

pub proof fn last_hop_hears_no_switch(reality: Reality, survey: Survey, socket: Socket) {
  require reality.explains(survey) and is_last_hop(reality.tree, socket)
  claim every mac, trails in survey.addresses {
    if was_heard_on(trails, socket) {
      every switch in survey.switches { not switch.macs.has(mac) }
    }
  }

  prove every mac, trails in survey.addresses {
    every at, switch in survey.switches {
      if switch.macs.has(mac) { not was_heard_on(trails, socket) }
    }
  } by {
    still_trails_lead_to(reality, mac, trails, reality.tree.rows[at])
  }
}

// ## From places to the deduction's tree

spec fn place_for(tree: Tree, sockets: [Socket]) -> Row {
  claim if meet(tree, sockets) { tree.rows.has(result) and lead_to(sockets, result) }

  tree.rows.first_where(place => lead_to(sockets, place)) else []
}

// The deduction takes each witness to be in one place. This is the tree with just those places.
pub spec fn frozen(tree: Tree, witnesses: [List<Socket>]) -> Tree {
  Tree {
    count: tree.count,
    rows: tree.rows[..tree.count.clamp(0, tree.rows.size)]
      + witnesses.map(sockets => place_for(tree, sockets)),
  }
}

pub proof fn frozen_explains(tree: Tree, switches: [List<Socket>], witnesses: [List<Socket>]) {
  require is_tree(tree) and tree.count == switches.size
  require every at in 0..switches.size { lead_to(switches[at], tree.rows[at]) }
  require every sockets in witnesses { meet(tree, sockets) }
  claim explains(frozen(tree, witnesses), switches, witnesses)
  claim is_part_of(frozen(tree, witnesses), tree)
}

// The same switches, with only some of the places.
pub spec fn is_part_of(part: Tree, tree: Tree) -> Bool {
  is_tree(tree)
    and part.count == tree.count
    and part.rows.size >= part.count
    and (every at in 0..tree.count { part.rows[at] == tree.rows[at] })
    and every place in part.rows { tree.rows.has(place) }
}

pub proof fn real_in_whole(part: Tree, tree: Tree, link: Link) {
  require is_part_of(part, tree) and link.is_real(part)
  claim link.is_real(tree)
}

// ## An example

// Claims about true surveys aren't empty. Here socket 7 of switch 0 has a cable to socket 8 of
// switch 1, and a laptop crosses it at 10s, having been heard at 0s and again at 30s.
pub proof fn a_survey_can_be_true(survey: Survey, laptop: Mac, before: Trail, after: Trail) {
  require survey.switches.size == 2 and survey.router is none
  require every switch in survey.switches { switch.macs.is_empty() }
  require every mac, trails in survey.addresses { mac == laptop and trails == [before, after] }
  require before.socket() == Socket { switch: 0, port: 3 }
    and after.socket() == Socket { switch: 1, port: 2 }
  require before.first.heard.holds(0s) and before.last.heard.holds(0s)
  require after.first.heard.holds(30s) and after.last.heard.holds(30s)
  claim any real: Reality { real.explains(survey) }

  here: Row = [:out(3), :out(8)]
  there: Row = [:out(7), :out(2)]
  real = Reality {
    tree: Tree { count: 2, rows: [[:itself, :out(8)], [:out(7), :itself], here, there] },
    stays: [
      Stay { mac: laptop, from: 0s, place: here },
      Stay { mac: laptop, from: 10s, place: there },
    ],
  }

  prove real.place(laptop, 0s) == here and real.place(laptop, 30s) == there
  prove real.left(laptop, before) and real.left(laptop, after)
  prove real.explains(survey)
}
