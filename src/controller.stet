// The controller that manages the office's switches.
import json { Json }
import web
import ./api { Exchange, each_page }
import ./mac { Mac }
import ./survey { Survey, Switch, have_own_macs }
import ./trails { Port, Window }

pub data Controller { api: web.Client }

data Listing is Json { id: Id, name: Text?, macs: List<Mac> = [], online: Bool = true }
type Id = Text where not it.is_empty(), "can't be empty"

// `age` is how many whole seconds ago the switch last heard the address.
pub data Entry { mac: Mac, port: Port, age: u32? }
pub Entry is Json

// Starts a survey of the switches that the controller lists.
pub fn Controller.switches(self) -> Survey {
  claim if succeeds { have_own_macs(result.switches) }

  // Pages can shift while they're read, so one switch may come twice.
  var listings = Map<Text, Listing>()
  each_page<Listing>(@api, "/switches", (items, _) => {
    for listing in items { listings[listing.id] = listing }
  })

  var online = List<Switch>(), offline = List<Switch>()
  for id, listing in listings {
    name = if listing.name is some(given) and not given.is_blank() { given } else { id }
    switch = Switch { id, name, macs: listing.macs }
    if listing.online { online.push(switch) } else { offline.push(switch) }
  }

  Survey.of(online, offline)
}

// Passes on each page of a switch's table.
pub fn Controller.read_table(self, switch: Switch, handle: fn([Entry], Exchange)) {
  each_page<Entry>(@api, "/switches/{switch.id}/addresses", handle)
}

// When the address was last heard, counting from `start`. An entry with no age may be as old as
// `ageing`, which is how long a switch keeps one.
pub fn Entry.heard(self, exchange: Exchange, start: MonotonicTime, ageing: Duration) -> Window {
  // The window holds the real time, whenever in the exchange the switch was looked at.
  claim every looked: Duration, heard: Duration {
    if exchange.asked - start <= looked <= exchange.answered - start
        and @has_age(looked.micros() - heard.micros(), ageing) {
      result.holds(heard)
    }
  }

  (youngest, oldest) = if @age is some(age) {
    (1s * Int(age), 1s * (Int(age) + 1))
  } else {
    (0s, ageing)
  }

  Window { earliest: exchange.asked - start - oldest, latest: exchange.answered - start - youngest }
}

// Whether a switch could give this entry for an address that it heard so many microseconds ago.
spec fn Entry.has_age(self, micros: Int, ageing: Duration) -> Bool {
  micros >= 0
    and if @age is some(age) { micros / 1_000_000 == age } else { micros <= ageing.micros() }
}
