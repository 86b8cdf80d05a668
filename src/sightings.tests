// Sockets, sightings and surveys, for the tests that write out their rows by hand.
import ./mac { Mac }
import ./survey { Survey, Switch }
import ./trails { Port, Sighting, Socket, Window }

pub fn at(switch: Size, port: Port) -> Socket { Socket { switch, port } }

// When a round's tables are read.
pub fn time_of(round: Size) -> Duration { 30s * round }

// A row that was read in this round, on its only page. It was heard within `doubt` after `time`,
// which is the round's own unless it's given.
pub fn seen(socket: Socket, round: Size, time: Duration? = none, doubt: Duration = 1s) -> Sighting {
  earliest = time else time_of(round)
  Sighting { socket, round, page: round, heard: Window { earliest, latest: earliest + doubt } }
}

// An address, as a number, and a sighting of it.
pub type Seen = (Int, Sighting)

// An address, a switch, a port and an age.
pub type Aged = (Int, Size, Port, Duration)

// The sightings of each round's rows.
pub fn in_rounds(rounds: [List<Aged>], doubt: Duration = 1s) -> List<Seen> {
  var rows = List<Seen>()
  for round, table in rounds {
    for (bits, switch, port, age) in table {
      rows.push((bits, seen(at(switch, port), round, time_of(round) - age, doubt)))
    }
  }

  rows
}

// There's a switch for each name. Switch n has the id "sn" and the address n + 1.
pub fn survey_of(rows: [Seen], names: [Str] = ["A", "B"]) -> Survey {
  var survey = Survey {
    switches: List.filled_by(names.size, switch => Switch {
      id: "s{switch}",
      name: names[switch],
      macs: [Mac { bits: switch + 1 }],
    }),
  }

  survey.add(rows.map(((bits, sighting)) => (Mac { bits }, sighting)))
  survey
}
