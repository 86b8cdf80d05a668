// A controller that serves a made-up office's tables over HTTP, as time passes. Its answers are
// slow, its tables change between one page and the next, and it fails now and then.
import random
import tasks
import web { Http }
import ./api
import ./controller { Controller }
import ./office { Device, Office, Row, Tables }
import ./rounds { Plan, read_tables }
import ./router { Router }

// How the controller and the switches behave during one visit.
data Habits {
  plan: Plan,
  page_size: Size,
  has_ages: Bool,
  // The longest that a question, or an answer, takes on its way.
  max_delay: Duration,
  // How likely each answer is to fail.
  failure_chance: F64,
}

// The times when one switch hears one device.
data Traffic { box: Size, device: Device, frames: List<Duration> }

type Server {
  office: Office,
  habits: Habits,
  traffic: List<Traffic>,
  rng: random.Rng,
  start: MonotonicTime,
  round: Size = 0,
  // For each switch, the pages that it has given.
  pages: List<Size>,
  full_rounds: List<List<Int>>,
  last_answer: Duration = 0s,
  // When the last page arrived, or the round began, which is before the next one is asked for.
  idle_since: Duration = 0s,
  rows: List<Row> = [],
}

Server is Http {
  forward send_listed,
    send_public,
    count_try,
    new_call,
    read,
    write,
    finish,
    close,
    socket_headers,
    accept_socket,
    run_socket,
    receive,
    send_message,
    unsent_bytes,
    wait_until_sent,
    close_socket,
    wait_to_retry

  fn send(edit self, url: Url, _via: web.Route, _request: web.Request) -> Http.send {
    (path, cursor) = Str(url).trim_prefix("https://office.example/").cut_text("?cursor=")
    from = (cursor else "0").to_int() else panic("a cursor comes back as it was given")
    :ok(match path.split('/').list() {
      ["switches"] => web.reply(200, @page(@listings(), from))
      ["switches", id, "addresses"] => @table_page(id, from)
      ["status"] => web.reply(200, "\{\"mac\": \"{@office.devices[0].mac}\"\}")
      ["leases"] => web.reply(200, @page([], from))
      else => panic("nothing else is asked for")
    })
  }
}

fn Server.now(self) -> Duration { Clock.monotonic() - @start }

fn Server.dawdle(edit self) {
  _ = tasks.sleep(1ms * @rng.below(@habits.max_delay.ms() + 1))
}

// The cursor is a position, so a row may be missed or come twice if the list has changed meanwhile.
fn Server.page(self, items: [Text], from: Size) -> Text {
  end = from + @habits.page_size
  next = if end < items.size { "\"{end}\"" } else { "null" }
  "\{\"items\": [{@part(items, from).join(",")}], \"next\": {next}\}"
}

fn Server.part<T: Copy>(self, items: [T], from: Size) -> List<T> {
  copy items[min(from, items.size)..].first_items(@habits.page_size)
}

fn Server.listings(self) -> List<Text> {
  (@office.offline + @office.switches()).map(switch => {
    macs = switch.macs.map(mac => "\"{mac}\"").join(",")
    "\{\"id\": \"{switch.id}\", \"name\": \"{switch.name}\", "
      + "\"macs\": [{macs}], \"online\": {not @office.offline.has(switch)}\}"
  })
}

fn Server.table_page(edit self, id: Str, from: Size) -> web.SendResult {
  switches = @office.switches()
  box = switches.find_where(switch => switch.id == id) else panic("an offline switch isn't read")

  // Only a pause between rounds is this long.
  if @now() - @last_answer >= @habits.plan.pause {
    @round += 1
    @idle_since = @now()
  }

  @dawdle()
  read_at = @now()
  rows = @table(box, read_at)
  @dawdle()
  @last_answer = @now()

  // The first two are tried again, and the others end the table's reading for this round.
  if @rng.chance(@habits.failure_chance) {
    return match @rng.below(4) {
      0 => web.reply(503)
      1 => :timed_out
      2 => web.reply(500)
      else => web.reply(200, `{"items": "nonsense"}`)
    }
  }

  doubt = @now() - @idle_since + if @habits.has_ages { 1s } else { @habits.plan.ageing }
  for row in @part(rows, from) {
    if not switches[box].macs.has(row.mac) { @rows.push(Row { ..row, doubt }) }
  }

  @pages[box] += 1
  if from + @habits.page_size >= rows.size { @full_rounds[box].push(@round) }
  @idle_since = @now()
  web.reply(200, @page(rows.map(row => @item(row, read_at)), from))
}

fn Server.table(self, box: Size, now: Duration) -> List<Row> {
  @traffic.filter(each => each.box == box).filter_map(each => {
    heard_at = try each.frames.last_where(frame => now - @habits.plan.ageing <= frame <= now)
    socket = try @office.listing(box, each.device, heard_at, now)
    Row { mac: each.device.mac, socket, round: @round, page: @pages[box], heard_at, doubt: 0s }
  })
}

fn Server.item(self, row: Row, now: Duration) -> Text {
  age = if @habits.has_ages { ", \"age\": {(now - row.heard_at).seconds()}" } else { "" }
  "\{\"mac\": \"{row.mac}\", \"port\": {row.socket.port}{age}\}"
}

// `chance` is how likely a switch is to hear an address in any ten seconds.
fn traffic_of(office: Office, edit rng: random.Rng, chance: F64) -> List<Traffic> {
  var traffic = List<Traffic>()
  for device in office.senders() {
    for box in 0..office.listed {
      if rng.chance(0.1) { continue }
      odds = if rng.chance(0.3) { chance / 8.0 } else { chance }
      offset = 1ms * rng.below(10_000)
      frames = List.filled_by(100, i => 10s * (i - 30) + offset).filter(_ => rng.chance(odds))
      traffic.push(Traffic { box, device, frames })
    }
  }

  traffic
}

fn random_habits(edit rng: random.Rng) -> Habits {
  Habits {
    plan: Plan { rounds: rng.between(1, 4), pause: 30s, ageing: [20s, 5m][rng.below(2)] },
    page_size: [2, 5, 100][rng.below(3)],
    has_ages: rng.chance(0.7),
    max_delay: [10ms, 1s, 4s][rng.below(3)],
    failure_chance: [0.0, 0.05, 0.3][rng.below(3)],
  }
}

fn client() -> web.Client { api.client("https://office.example", none, web.Network {}) }

// Reads the office as the program does.
pub fn read(office: Office, edit rng: random.Rng, chance: F64) -> Tables {
  habits = random_habits(edit rng)
  var server = Server {
    office,
    habits,
    traffic: traffic_of(office, edit rng, chance),
    rng: random.new(rng.next()),
    start: Clock.monotonic(),
    pages: List.filled(office.listed, 0),
    full_rounds: List.filled(office.listed, List<Int>()),
  }

  controller = Controller { api: client() }
  with Http = web.FakeHttp {} {
    with Http = edit server {
      var survey = controller.switches()
      _ = read_tables(controller, edit survey, habits.plan, _ => {})
      Router { api: client() }.add_names(edit survey)
      Tables { rows: Http.rows, full_rounds: Http.full_rounds, survey }
    }
  }
}
