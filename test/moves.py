#!/usr/bin/env python3
# Visits a large office four times with the built program: 50 switches and 2,000 devices, with other
# ids each time. At the second visit only the first switch hears the devices. At the third they're all
# on other sockets, and at the fourth each is also on its old one, as if on two VLANs.
import random

from visits import LargeOffice, changes_in, recorded_date, visit


class Renumbered(LargeOffice):
    def __init__(self):
        super().__init__(switch_count=50)
        self.names = []  # each switch's id is its position here
        self.quiet = {}  # only the first switch hears these addresses
        self.second_places = {}

    def has_aged_out(self, switch, address):
        return switch != "s0" and address in self.quiet

    def table(self, switch):
        return super().table(switch) + [
            {"mac": address, "port": self.port_towards(switch, box, port), "age": 20}
            for address, (_, box, port) in self.second_places.items()
            if box == switch
        ]

    def answer(self, path, cursor):
        match path.strip("/").split("/"):
            case ["controller", "switches"]:
                items = [
                    {"id": str(at), "name": name, "macs": [self.switches[name]]}
                    for at, name in enumerate(self.names)
                ]
                return {"items": items}
            case ["controller", "switches", at, "addresses"]:
                path = f"controller/switches/{self.names[int(at)]}/addresses"
        return super().answer(path, cursor)


rng = random.Random(1)
office = Renumbered()
hosts = office.fill()


def changes():
    office.names = rng.sample(list(office.switches), len(office.switches))
    report = visit(office, "--pause", "0s")
    assert "moved" not in report.partition("Changes since ")[0]
    return changes_in(report)


assert changes() == []
date = recorded_date()

office.quiet = hosts
assert changes() == ["none"]

office.quiet = {}
office.devices |= {address: (None, box, port + 100) for address, (_, box, port) in hosts.items()}
assert changes() == [
    f"Moved: {address}: was {box} socket {port}; now {box} socket {port + 100}"
    + ("" if box == "s0" else f" (last located {date})")
    for address, (_, box, port) in hosts.items()
]

office.second_places = hosts
assert changes() == ["none"]
