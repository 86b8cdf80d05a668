// The unlisted switches that a chart draws. Each goes by one socket, as it does in a Place: the one
// that it's plugged into, or if it's on a link, `Link.unlisted_at`.
import ./chart { Chart }
import ./places { Placement }
import ./trails { Socket }

// Those on links come first.
pub fn drawn(chart: Chart) -> List<Socket> {
  chart.links.filter(link => link.has_unlisted).map(link => link.unlisted_at()) + chart.unlisted
}

// Whether any of them is plugged into this socket, whichever socket it goes by.
pub fn is_plugged_into(chart: Chart, socket: Socket) -> Bool {
  chart.unlisted.has(socket) or chart.links.any(link => link.has_unlisted and link.has(socket))
}

// All the sockets that one is known to be plugged into.
pub fn sockets_of(chart: Chart, socket: Socket) -> List<Socket> {
  if chart.link_at(socket) is some(link) { link.sockets() } else { [socket] }
}

// The devices that are located on one.
pub fn devices_on(chart: Chart, socket: Socket) -> List<Placement> {
  chart.devices.filter(device => device.location == :located(:unlisted(socket)))
}
