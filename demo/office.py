"""A pretend office to try the program on.

    python3 demo/office.py [--later] PROGRAM [ARGUMENT...]

It serves a controller and a router on this machine, runs the program against them, and stops.
With --later, it's the same office some months on.
"""
import http.server
import json
import os
import subprocess
import sys
import threading
import urllib.parse


def mac(number):
    return ":".join(f"{byte:02x}" for byte in (0x02_00_00_00_00_00 + number).to_bytes(6, "big"))


class Office:
    def __init__(self, page_size):
        self.page_size = page_size
        self.switches = {}  # listed switch -> address
        self.uplinks = {}  # box -> (its port, parent box, parent's port)
        self.devices = {}  # address -> (name, box, port); the first is the router
        self.round = 0

    def add_box(self, name, uplink=None, is_listed=True):
        if is_listed:
            self.switches[name] = mac(0x10000 + len(self.switches))
        if uplink:
            self.uplinks[name] = uplink

    def start_round(self):
        self.round += 1

    def has_aged_out(self, switch, address):
        return False

    def port_towards(self, switch, box, port):
        while box != switch:
            if box not in self.uplinks:
                return self.uplinks[switch][0]
            _, box, port = self.uplinks[box]
        return port

    def table(self, switch):
        places = {address: (box, port) for address, (_, box, port) in self.devices.items()}
        places |= {address: (name, 0) for name, address in self.switches.items() if name != switch}
        return [
            {"mac": address, "port": self.port_towards(switch, *place), "age": 0}
            for address, place in places.items()
            if not self.has_aged_out(switch, address)
        ]

    def answer(self, path, cursor):
        match path.strip("/").split("/"):
            case ["controller", "switches"]:
                items = [{"id": name, "macs": [address]} for name, address in self.switches.items()]
            case ["controller", "switches", switch, "addresses"]:
                if cursor == 0 and switch == next(iter(self.switches)):
                    self.start_round()
                items = self.table(switch)
            case ["router", "status"]:
                return {"mac": next(iter(self.devices))}
            case ["router", "leases"]:
                items = [
                    {"mac": address, "name": name, "ip": f"10.0.{at // 250}.{at % 250 + 1}"}
                    for at, (address, (name, _, _)) in enumerate(self.devices.items())
                ]
        end = cursor + self.page_size
        return {"items": items[cursor:end], "next": str(end) if end < len(items) else None}

    def run(self, command, **options):
        office = self

        class Handler(http.server.BaseHTTPRequestHandler):
            def do_GET(self):
                url = urllib.parse.urlsplit(self.path)
                cursor = int(urllib.parse.parse_qs(url.query).get("cursor", ["0"])[0])
                body = json.dumps(office.answer(url.path, cursor)).encode()
                self.send_response(200)
                self.send_header("Content-Length", str(len(body)))
                self.end_headers()
                self.wfile.write(body)

            def log_message(self, *_):
                pass

        with http.server.HTTPServer(("127.0.0.1", 0), Handler) as server:
            threading.Thread(target=server.serve_forever, daemon=True).start()
            url = f"http://127.0.0.1:{server.server_port}"
            settings = {"CONTROLLER_URL": f"{url}/controller", "ROUTER_URL": f"{url}/router"}
            result = subprocess.run(command, env=os.environ | settings, **options)
            server.shutdown()
            return result


class Demo(Office):
    def __init__(self, is_later):
        super().__init__(page_size=4)
        self.add_box("Core")
        self.add_box("Sales", (8, "Core", 5))
        self.add_box("under the counter", (1, "Sales", 3), is_listed=False)
        self.add_box("in the ceiling", (1, "Core", 7), is_listed=False)
        self.add_box("Lab", (1, "in the ceiling", 2))
        self.add_box("Store", (16, "in the ceiling", 3))
        self.devices = {
            mac(1): ("gateway", "Core", 1),
            mac(2): ("nas", "Lab", 6) if is_later else ("nas", "Core", 2),
            mac(3): ("till", "under the counter", 2),
            mac(4): (None, "under the counter", 3),
            mac(5): ("camera", "in the ceiling", 4),
            mac(6): ("anns-laptop", "Sales", 4),
            mac(7): ("printer", "Sales", 6),
            mac(9 if is_later else 8): ("scanner" if is_later else "fax", "Store", 2),
        }

    def start_round(self):
        super().start_round()
        if self.round == 2:
            self.devices[mac(6)] = ("anns-laptop", "Lab", 2)

    def has_aged_out(self, switch, address):
        if address == mac(7):
            return switch != "Core"
        return address == mac(3) and switch == "Sales" and self.round > 1


if __name__ == "__main__":
    is_later = sys.argv[1:2] == ["--later"]
    command = sys.argv[2 if is_later else 1 :]
    if not command:
        sys.exit(__doc__)
    sys.exit(Demo(is_later).run(command).returncode)
