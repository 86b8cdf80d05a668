"""What the scripts share: a large office, and a way to visit any office with the built program."""
import json
import os
import pathlib
import sys

root = pathlib.Path(__file__).resolve().parent.parent
sys.path.insert(0, str(root / "demo"))
from office import Demo, Office, mac


class LargeOffice(Office):
    """The switches are s0, s1 and so on. Each is cabled to its parent by its own socket 41, and the
    router is on socket 0 of s0."""

    def __init__(self, switch_count, parent_of=lambda at: at // 4):
        super().__init__(page_size=1000)
        for at in range(switch_count):
            self.add_box(f"s{at}", (41, f"s{parent_of(at)}", 43 + at) if at else None)
        self.add_device("s0", 0)

    def add_device(self, switch, port):
        address = mac(len(self.devices) + 1)
        self.devices[address] = (None, switch, port)
        return address

    def fill(self):
        """Puts a device on each of every switch's first 40 sockets, and returns those devices."""
        added = [self.add_device(switch, port) for switch in self.switches for port in range(1, 41)]
        return {address: self.devices[address] for address in added}


def switch_count(default):
    """A script that's run by hand can be given another number of switches."""
    return int(sys.argv[1]) if len(sys.argv) > 1 else default


def visit(office, *arguments):
    """Returns the report of a visit, which has to exit with 0."""
    command = [os.environ["PROGRAM"], *arguments]
    return office.run(command, check=True, capture_output=True, encoding="utf-8").stdout


def changes_in(report):
    return [line.strip() for line in report.partition("Changes since ")[2].splitlines()[1:]]


def recorded_date():
    return json.loads(pathlib.Path("last-visit.json").read_text())["at"][:10]
