// Reads every switch's table several times over.
import tasks
import ./controller { Controller }
import ./mac { Mac }
import ./survey { Survey }
import ./trails { Sighting, Socket }

pub data Plan { rounds: Int, pause: Duration, ageing: Duration }

// How the reading of one switch's table went. `problem` is the last thing that went wrong.
pub data Reading {
  pages: Size = 0,
  // The rows that were neither passed over nor skipped.
  entries: Size = 0,
  // The rounds that got to the end of the table, and skipped no row.
  complete_rounds: Size = 0,
  // The rounds since the last one that got to the end of the table.
  failed_rounds: Size = 0,
  problem: Text? = none,
}

// Adds the sightings to the survey, and returns a Reading for each switch. The pages that came
// before a failure are kept, since nothing is ever concluded from a row that's missing.
pub fn read_tables(
  controller: Controller,
  edit survey: Survey,
  plan: Plan,
  on_round: fn(Size),
) -> List<Reading> {
  start = Clock.monotonic()
  switches = survey.switches
  var readings = List.filled(switches.size, Reading {})
  for round in 0..plan.rounds {
    if round > 0 and tasks.sleep(plan.pause) is not :woke { panic("nothing cancels a visit") }
    on_round(round)
    for at, switch in switches {
      edit reading = readings[at]
      var sightings = List<(Mac, Sighting)>(), has_skipped = false, has_failed = false
      controller.read_table(switch, survey.macs_of(switch), (rows, exchange) => {
        for row in rows {
          match row {
            :entry(entry) => {
              sighting = Sighting {
                socket: Socket { switch: at, port: entry.port },
                round,
                page: reading.pages,
                heard: entry.heard(exchange, start, plan.ageing),
                failed_rounds: reading.failed_rounds,
              }

              sightings.push((entry.mac, sighting))
            }
            :passed_over => {}
            :skipped(named, problem) => {
              if named is some(port) { survey.doubted.add(Socket { switch: at, port }) }
              reading.problem = "a row couldn't be understood: {problem}"
              has_skipped = true
            }
          }
        }

        reading.pages += 1
        reading.entries += rows.count(row => row is :entry(_))
      }) catch e {
        reading.problem = e.operator_message()
        has_failed = true
      }

      survey.add(sightings)
      if not has_failed and not has_skipped { reading.complete_rounds += 1 }

      // A skipped row doesn't excuse an address for being missing. Otherwise one that's always
      // there would join the trails of a laptop that was away, and so could show a cable.
      reading.failed_rounds = if has_failed { reading.failed_rounds + 1 } else { 0 }
    }
  }

  readings
}
