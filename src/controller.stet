// The controller that manages the office's switches.
import json { Json, RawJson }
import web
import ./api { Exchange, each_page }
import ./mac { Mac }
import ./survey { Survey, Switch, have_own_macs }
import ./trails { Port, Window }

pub data Controller { api: web.Client }

data Listing is Json { id: Id, name: Text?, macs: List<Mac> = [], online: Bool = true }
type Id = Text where not it.is_empty(), "can't be empty"

// `age` is how many whole seconds ago the switch last heard the address.
pub data Entry { mac: Mac, port: Port, age: u32? }
pub Entry is Json

// What's made of one row of a table. A skipped row has its port, if that much could be read.
pub type Row = entry(Entry) | passed_over | skipped(port: Port?, problem: Text)

data AddressOnly is Json { mac: Mac }
data PortOnly is Json { port: Port }

// Starts a survey of the switches that the controller lists.
pub fn Controller.switches(self) -> Survey {
  claim if succeeds { have_own_macs(result.switches) }

  // Pages can shift while they're read, so one switch may come twice.
  var listings = Map<Text, Listing>()
  each_page<Listing>(@api, "/switches", (items, _) => {
    for listing in items { listings[listing.id] = listing }
  })

  var online = List<Switch>(), offline = List<Switch>()
  for id, listing in listings {
    name: Text? = if listing.name is some(given) and not given.is_blank() { given } else { none }
    switch = Switch { id, name: name else id, macs: listing.macs, is_nameless: name is none }
    if listing.online { online.push(switch) } else { offline.push(switch) }
  }

  Survey.of(online, offline)
}

// Passes on each page of a switch's table. `own` has all the addresses that were given for it.
pub fn Controller.read_table(self, switch: Switch, own: [Mac], handle: fn([Row], Exchange)) {
  each_page<RawJson>(@api, "/switches/{switch.id}/addresses", (items, exchange) => {
    handle(items.map(item => row_of(item, own)), exchange)
  })
}

fn row_of(item: RawJson, own: [Mac]) -> Row {
  entry = item.decode<Entry>() catch e {
    // Switches list these on ports that aren't sockets, and with ages that aren't times.
    if part_of<AddressOnly>(item)?.mac is some(mac) and (own.has(mac) or mac.is_group()) {
      return :passed_over
    }

    return :skipped(port: part_of<PortOnly>(item)?.port, problem: "{e}")
  }

  if entry.mac.is_device() and not own.has(entry.mac) { :entry(entry) } else { :passed_over }
}

// Unlike `json.try_decode`, this is as lenient as the reading of a whole row.
fn part_of<T: Json + Owned>(item: RawJson) -> T? {
  item.decode<T>() catch _ { none }
}

// When the address was last heard, counting from `start`. An entry with no age may be as old as
// `ageing`, which is how long a switch keeps one.
pub fn Entry.heard(self, exchange: Exchange, start: MonotonicTime, ageing: Duration) -> Window {
  // The window holds the real time, whenever in the exchange the switch was looked at.
  claim every looked: Duration, heard: Duration {
    if exchange.asked - start <= looked <= exchange.answered - start
        and @has_age(looked.micros() - heard.micros(), ageing) {
      result.holds(heard)
    }
  }

  (youngest, oldest) = if @age is some(age) {
    (1s * Int(age), 1s * (Int(age) + 1))
  } else {
    (0s, ageing)
  }

  Window { earliest: exchange.asked - start - oldest, latest: exchange.answered - start - youngest }
}

// Whether a switch could give this entry for an address that it heard so many microseconds ago.
spec fn Entry.has_age(self, micros: Int, ageing: Duration) -> Bool {
  micros >= 0
    and if @age is some(age) { micros / 1_000_000 == age } else { micros <= ageing.micros() }
}
