// The office's router, which knows the devices' names.
import json { Json, RawJson }
import web
import ./api { each_page }
import ./mac { Mac }
import ./survey { Label, Survey }

pub data Router { api: web.Client }

data Host is Json { mac: Mac, name: Text?, ip: Text? }

// Adds the router's own address and its leases to the survey. If it fails, what came is kept.
pub fn Router.add_names(self, edit survey: Survey) {
  own = @api.get_json<Host>("/status")
  survey.router = own.mac
  add(edit survey.labels, own)
  each_page<RawJson>(@api, "/leases", (leases, _) => {
    for lease in leases {
      host = lease.decode<Host>() catch _ {
        survey.skipped_leases += 1
        continue
      }

      add(edit survey.labels, host)
    }
  })
}

// A device may have several leases. The last that gives a name or an IP address wins.
fn add(edit labels: Map<Mac, Label>, host: Host) {
  edit label = labels.get_or_insert(host.mac, Label { name: none, ip: none })

  // dnsmasq, which many routers run, gives * for a device that has no name.
  if host.name is some(name) and not name.is_blank() and name != "*" { label.name = name }
  if host.ip is some(ip) and not ip.is_blank() { label.ip = ip }
}
