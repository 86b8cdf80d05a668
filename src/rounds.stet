// Reads every switch's table several times over.
import tasks
import ./controller { Controller }
import ./survey { Survey }
import ./trails { Sighting, Socket }

pub data Plan { rounds: Int, pause: Duration, ageing: Duration }

// How the reading of one switch's table went. `problem` is the last thing that went wrong.
pub data Reading {
  pages: Size = 0,
  entries: Size = 0,
  complete_rounds: Size = 0,
  // The rounds since the last complete one.
  failed_rounds: Size = 0,
  problem: Text? = none,
}

// Adds the sightings to the survey, and returns a Reading for each switch. The pages that came
// before a failure are kept, since nothing is ever concluded from a row that's missing.
pub fn read_tables(
  controller: Controller,
  edit survey: Survey,
  plan: Plan,
  on_round: fn(Size),
) -> List<Reading> {
  start = Clock.monotonic()
  switches = survey.switches
  var readings = List.filled(switches.size, Reading {})
  for round in 0..plan.rounds {
    if round > 0 and tasks.sleep(plan.pause) is not :woke { panic("nothing cancels a visit") }
    on_round(round)
    for at, switch in switches {
      edit reading = readings[at]
      controller.read_table(switch, (entries, exchange) => {
        for entry in entries {
          socket = Socket { switch: at, port: entry.port }
          heard = entry.heard(exchange, start, plan.ageing)
          survey.add(entry.mac, Sighting {
            socket,
            round,
            page: reading.pages,
            heard,
            failed_rounds: reading.failed_rounds,
          })
        }

        reading.pages += 1
        reading.entries += entries.size
      }) catch e {
        reading.problem = e.operator_message()
        reading.failed_rounds += 1
        continue
      }

      reading.complete_rounds += 1
      reading.failed_rounds = 0
    }
  }

  readings
}
