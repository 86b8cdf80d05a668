// Turns what was read at a visit into its report and its record.
import ./boxes { KnownBox }
import ./changes
import ./chart { draw }
import ./legend { Legend }
import ./memory
import ./recording { record_of }
import ./report
import ./rounds { Reading }
import ./survey { Survey }
import ./visit { Visit }
import ./warnings

// What was read, how the reading went, and when it ended.
pub data Fieldwork { survey: Survey, readings: List<Reading>, router_problem: Text?, at: Moment }

// `record` is what would replace the last visit's.
pub data Findings { report: Text, record: Visit, has_gaps: Bool }

// `known` is none if there's no file of boxes.
pub fn Findings.of(work: Fieldwork, known: List<KnownBox>?, before: Visit?) -> Findings {
  survey = work.survey
  chart = draw(survey)
  legend = Legend.of(survey, chart, known else [])
  now = record_of(survey, chart, legend, work.at)
  found = warnings.all(survey, chart, legend, work.readings, work.router_problem, before, now)
  since = before.map(last => report.Changes {
    since: last.at,
    lines: changes.between(last, now, has_boxes: known is not none),
  })

  Findings {
    report: report.whole(survey, chart, legend, since, found),
    record: memory.to_save(before, now, survey),
    has_gaps: found.any(warning => warning.is_gap),
  }
}
