#!/usr/bin/env python3
# Visits a large office four times with the built program: 50 switches and 2,000 devices. All but the
# router are off at the second and third visits. At the fourth they're back, and one has moved.
from visits import LargeOffice, changes_in, mac, recorded_date, switch_count, visit

office = LargeOffice(switch_count(50))
hosts = office.fill()


def changes():
    return changes_in(visit(office, "--pause", "0s"))


places = {address: f"{box} socket {port}" for address, (_, box, port) in hosts.items()}
assert changes() == []
date = recorded_date()

for address in hosts:
    del office.devices[address]
assert changes() == [f"Not heard this time: {each}: was {place}" for each, place in places.items()]
assert changes() == ["none"]

office.devices |= hosts | {mac(2): (None, "s1", 42)}
expected = [f"Back: {each}: {place} (last heard {date})" for each, place in places.items()]
expected[0] = f"Moved: {mac(2)}: was s0 socket 1; now s1 socket 42 (last heard {date})"
assert changes() == expected
