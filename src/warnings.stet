// What the technician should know before trusting a chart.
import ./chart { Chart }
import ./legend { Legend }
import ./memory { EarlierVisit }
import ./rounds { Reading }
import ./survey { Survey, Switch }
import ./visit { Visit }
import ./wording { distinct_name, listed, switch_name }

// A gap means that the chart lacks something that another try might find, or that the record has.
pub data Warning { text: Text, is_gap: Bool }

pub fn all(
  survey: Survey,
  chart: Chart,
  legend: Legend,
  readings: [Reading],
  router_problem: Text?,
  before: Visit?,
  now: Visit,
) -> List<Warning> {
  // A gap is what keeps a bad visit from replacing the record of a good one.
  claim result.any(warning => warning.is_gap)
    == (chart.contradiction is not none
      or router_problem is not none
      or readings.any(reading => is_lacking(reading))
      or (before is some(last) and not last.seems_same_office(now))
      or (before is some(last)
        and survey.offline.any(switch => EarlierVisit.of(last, now).switches_read.has(switch.id))))

  var warnings = List<Warning>()
  if before is some(last) and not last.seems_same_office(now) {
    text = "The record has none of these switches, so it may be another office's. "
      + "Name this office's with --visit."
    warnings.push(Warning { text, is_gap: true })
  }

  if chart.contradiction is some(found) {
    text = "No cables are drawn, because the tables of {switch_name(survey, found.a)} and "
      + "{switch_name(survey, found.b)} contradict each other. A switch may have been moved "
      + "meanwhile, or a device moved and came back, or there's a loop, or two devices have one "
      + "address."
    warnings.push(Warning { text, is_gap: true })
  }

  for at, reading in readings {
    if about_table(switch_name(survey, at), reading) is some(warning) { warnings.push(warning) }
  }

  if router_problem is some(problem) {
    text = "Names are missing, because the router couldn't be read: {problem}"
    warnings.push(Warning { text, is_gap: true })
  }

  if survey.skipped_leases > 0 {
    text =
      "Skipped {survey.skipped_leases.with_noun("lease", "leases")} that couldn't be understood."
    warnings.push(Warning { text, is_gap: false })
  }

  for switch in survey.offline { warnings.push(about_offline(survey, switch, before, now)) }

  for mac, owners in survey.shared_macs {
    names = listed(owners.map(switch => distinct_name(survey, switch)), "or")
    text = "{mac} may be {names}, since the controller gives it for each. It shows no cable."
    warnings.push(Warning { text, is_gap: false })
  }

  for pin in legend.unseen(chart) {
    warnings.push(Warning { text: "{pin.name} wasn't seen.", is_gap: false })
  }

  warnings
}

// Kept devices neither make a gap nor hide one, so they don't alter the exit code or saving.
// Nothing calls this, since it's only here to be proved.
pub fn kept_devices_are_no_gap(
  survey: Survey,
  chart: Chart,
  legend: Legend,
  readings: [Reading],
  router_problem: Text?,
  before: Visit,
  now: Visit,
) -> Bool {
  claim result

  x = all(survey, chart, legend, readings, router_problem, before, now)
  y = all(
    survey,
    chart,
    legend,
    readings,
    router_problem,
    Visit { ..before, kept: [], last_located: [], rosters: [] },
    now,
  )
  x.any(warning => warning.is_gap) == y.any(warning => warning.is_gap)
}

// The table was always empty, or something went wrong in every round.
spec fn is_lacking(reading: Reading) -> Bool {
  reading.entries == 0 or (reading.complete_rounds == 0 and reading.problem is not none)
}

fn about_table(name: Str, reading: Reading) -> Warning? {
  if reading.problem is some(problem) and reading.complete_rounds == 0 {
    return Warning { text: "The table of {name} was never read in full: {problem}", is_gap: true }
  }

  // A switch that's online has at least heard the controller.
  if reading.entries == 0 {
    return Warning { text: "The table of {name} was empty.", is_gap: true }
  }

  rounds = reading.complete_rounds.with_noun("round", "rounds")
  Warning {
    text: "The table of {name} was read in full in only {rounds}: {try reading.problem}",
    is_gap: false,
  }
}

fn about_offline(survey: Survey, switch: Switch, before: Visit?, now: Visit) -> Warning {
  var text = "{distinct_name(survey, switch)} is offline, so it's treated as if it weren't listed."
  if not switch.macs.any(mac => survey.addresses.has(mac)) {
    text += " It wasn't heard, so a device that's shown on a socket may really be behind it."
  }

  Warning {
    text,
    is_gap: before is some(last) and EarlierVisit.of(last, now).switches_read.has(switch.id),
  }
}
