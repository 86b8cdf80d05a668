// What the controller's API and the router's have in common.
import error
import json { Json }
import web

// Far more than a small office's lists have, even at one item to a page.
const max_pages = 10_000

// `next` is the cursor of the page after this one.
data Page<T> { items: List<T>, next: Text? }
Page<T: Json> is Json

// When a page was asked for, and when it came.
pub data Exchange { asked: MonotonicTime, answered: MonotonicTime }

pub fn client(url: Url, take auth: web.Auth?, network: web.Network) -> web.Client {
  web.Client { site: web.site(url), auth, network, retry: web.Retry { max_attempts: 3 } }
}

// Passes on the items of each page of a list, as it comes.
pub fn each_page<T: Json + Owned>(api: web.Client, path: Url, handle: fn([T], Exchange)) {
  // Whatever the server says, the asking ends.
  claim web.Client.get_json.calls.size <= 10_000

  var cursors = Set<Text>(), address = path
  for _ in 0..max_pages {
    asked = Clock.monotonic()
    page = api.get_json<Page<T>>(address)
    handle(page.items, Exchange { asked, answered: Clock.monotonic() })

    cursor = page.next else return
    if cursor.is_empty() { return }
    if cursors.has(cursor) { fail error.other("its pages go round in a circle") }
    cursors.add(cursor)
    address = "{path}?cursor={cursor}"
  }

  fail error.other("its pages don't end")
}
