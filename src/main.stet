// plugged [OPTIONS]
//
// Works out an office's wiring from the addresses that its switches have heard, and prints it.
import cli
import error
import io
import json
import settings
import system
import web
import ./api
import ./boxes { KnownBox }
import ./controller { Controller }
import ./findings { Fieldwork, Findings }
import ./memory
import ./rounds { Plan, read_tables }
import ./router { Router }
import ./visit { Visit }
import ./warnings

// Shows what is plugged in where. CONTROLLER_URL and ROUTER_URL say where to ask, and
// CONTROLLER_TOKEN and ROUTER_TOKEN hold their tokens, if they need any.
data Options {
  visit: cli.File?,        // the record of this office's last visit (last-visit.json by default)
  boxes: cli.File?,        // a CSV file of the access points, phones and switches that you know of
  save: Save = :complete,  // when to replace that record with this visit's
  rounds: Rounds = 3,      // read every table this many times
  pause: Span = 30s,       // wait this long between rounds
  ageing: Span = 5m,       // how long a switch keeps an entry, for tables that give no ages
  trust: cli.File?,        // also trust the certificates in this PEM file
}

Options is cli.Cli { save as "--save" }

// `complete` saves unless the visit has gaps.
type Save = complete | always | no

type Rounds = Int where it >= 1, "must be at least 1"
type Span = Duration where it >= 0s, "can't be negative"

table Outcome   | exit_code: u8 {
  complete      | 0
  has_gaps      | 1
  bad_setup     | 2
  no_switches   | 3
  output_failed | 4
}

data Failure { outcome: Outcome, message: Text }

// No other code changes a file.
claim never uses files except [files.read, finish]

fn connect(trust: cli.File?) -> (Controller, Router) {
  {
    var network = web.Network {}
    if trust is some(file) { network.add_roots(file.path()) }

    (
      Controller { api: client("CONTROLLER_URL", "CONTROLLER_TOKEN", network) },
      Router { api: client("ROUTER_URL", "ROUTER_TOKEN", network) },
    )
  } catch e {
    message = match e {
      error.Error(reason) => reason.operator_message()
      settings.Invalid(reason) => "{reason}"
    }

    fail Failure { outcome: :bad_setup, message }
  }
}

// A client for the service whose URL and token are in the settings with these names.
fn client(url_name: Literal, token_name: Literal, network: web.Network) -> web.Client {
  url = settings.url(url_name) else fail error.other("{url_name} isn't set")
  if not settings.has(token_name) { return api.client(url, none, network) }

  auth = web.bearer_from_env(token_name, url) catch _ {
    fail error.other(
      "{token_name} has to be just the token, and needs {url_name} to be https or on this machine"
    )
  }

  api.client(url, auth, network)
}

fn last_visit(file: Path) -> Visit? {
  saved = io.read(file) catch e {
    if e.reason is :missing { return none }
    fail Failure { outcome: :bad_setup, message: "can't read the last visit: {e.text()}" }
  }

  record = json.decode_saved<Visit>(saved) catch e {
    message = "the record of the last visit is damaged, so move it away or name another: {e}"
    fail Failure { outcome: :bad_setup, message }
  }

  memory.with_every_roster(record)
}

fn read_boxes(file: Path) -> List<KnownBox> {
  contents = io.read(file) catch e {
    fail Failure { outcome: :bad_setup, message: "can't read the boxes: {e.text()}" }
  }

  boxes.parse(contents) catch e {
    fail Failure { outcome: :bad_setup, message: "{file.text()}, line {e.line}: {e.reason}" }
  }
}

fn read_office(controller: Controller, router: Router, plan: Plan) -> Fieldwork {
  var survey = controller.switches() catch e {
    message = "can't get the list of switches: {e.operator_message()}"
    fail Failure { outcome: :no_switches, message }
  }

  if survey.switches.is_empty() {
    fail Failure { outcome: :no_switches, message: "the controller has no switch that's online" }
  }

  readings = read_tables(controller, edit survey, plan, round => {
    io.print_error("Reading round {round + 1} of {plan.rounds}")
  })

  // Names come last, so that a device that arrived during the rounds has one.
  var router_problem: Text? = none
  router.add_names(edit survey) catch e { router_problem = e.operator_message() }

  Fieldwork { survey, readings, router_problem, at: Clock.now() }
}

fn run(options: Options) -> Outcome {
  // Unless it's asked for, only a visit with no gap replaces the record, and its warnings were
  // worked out against that record.
  claim before io.save(_, _, _) {
    options.save is :always or any last_visit(_) returned before {
      any warnings.all(before: compared) returned all {
        compared == before and not all.any(warning => warning.is_gap)
      }
    }
  }

  claim if options.save is :no { io.save never called }

  // What's saved has the kept devices of the record that it replaces.
  claim before finish(_, record, _, _, _) {
    any last_visit(_) returned before {
      any memory.to_save(before: replaced) returned made { replaced == before and record == made }
    }
  }

  file: Path = if options.visit is some(named) { named.path() } else { "last-visit.json" }
  before = last_visit(file)
  known: List<KnownBox>? = if options.boxes is some(named) {
    read_boxes(named.path())
  } else {
    none
  }

  (controller, router) = connect(options.trust)
  plan = Plan { rounds: options.rounds, pause: options.pause, ageing: options.ageing }
  found = Findings.of(read_office(controller, router, plan), known, before)
  finish(found.report, found.record, file, options.save, found.has_gaps)
  if found.has_gaps { :has_gaps } else { :complete }
}

// Saving comes last, since the changes can't be worked out again once the old record is gone.
fn finish(text: Str, now: Visit, file: Path, save: Save, has_gaps: Bool) {
  claim before io.save(_, _, _) { io.write_stdout returned _ }
  claim if save is :no or (has_gaps and save is not :always) { io.save never called }

  io.write_stdout(text) catch e {
    fail Failure { outcome: :output_failed, message: "the report is incomplete: {e.text()}" }
  }

  match save {
    :no => {}
    :complete if has_gaps => io.print_error(
      "This visit wasn't saved, because it has gaps. To save it anyway, use --save always."
    )
    :complete | :always => io.save(file, json.encode(now)) catch e {
      fail Failure { outcome: :output_failed, message: "can't save this visit: {e.text()}" }
    }
  }
}

fn main() -> u8 {
  options = cli.read<Options>("plugged") catch e { return cli.report(e) }
  outcome = run(options) catch failure {
    return io.report(failure.outcome.exit_code, "plugged: {system.unquoted_line(failure.message)}")
  }

  outcome.exit_code
}
