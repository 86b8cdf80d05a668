#!/usr/bin/env python3
# Visits a large office twice with the built program and a file of boxes: 25 switches, each with 39
# phones and an access point, and about 2,500 devices. In between, all that's on Wi-Fi roams, and a
# switch is plugged into one phone. Only that switch may stand out.
import csv
import os
import pathlib
import sys

sys.path.insert(0, str(pathlib.Path(__file__).resolve().parent.parent / "demo"))
from office import Office, mac

switch_count = int(sys.argv[1]) if len(sys.argv) > 1 else 25
office = Office(page_size=1000)
rows = [["name", "kind", "address", "switch", "socket"]]


def add_device(switch, port):
    address = mac(len(office.devices) + 1)
    office.devices[address] = (None, switch, port)
    return address


def visit():
    command = [os.environ["PROGRAM"], "--pause", "1s", "--boxes", "boxes.csv"]
    return office.run(command, check=True, capture_output=True, encoding="utf-8").stdout


add_device("s0", 0)
mobiles = []
for at in range(switch_count):
    office.add_box(f"s{at}", (41, f"s{at // 4}", 42 + at) if at else None)
    rows.append([f"AP {at}", "wifi", "", f"s{at}", 40])
    mobiles += [add_device(f"s{at}", 40) for _ in range(20)]
    for port in range(1, 40):
        rows.append([f"Phone {at}, {port}", "phone", add_device(f"s{at}", port), "", ""])
        add_device(f"s{at}", port)

with open("boxes.csv", "w", newline="", encoding="utf-8-sig") as file:
    csv.writer(file).writerows(rows)

first = visit()
assert first.count("(phone) with 1 device\n") == 39 * switch_count, first[:2000]
assert first.count("(wifi) with 20 devices\n") == switch_count, first[:2000]
assert "UNLISTED" not in first and "Warnings" not in first

for at, address in enumerate(mobiles):
    office.devices[address] = (None, f"s{at % switch_count}", 40)
del office.devices[mobiles[0]]
office.devices[mac(0x8000)] = ("cam", "s1", 4)

second = visit()
assert second.count("UNLISTED") == 1, second[:2000]
assert second.split("Changes since ")[1].splitlines()[1:] == [
    "  Newly found: a probable unlisted switch on s1 socket 4",
    f"  New: cam ({mac(0x8000)}): the unlisted switch on s1 socket 4",
    "  On Wi-Fi: 0 new, 1 not heard this time",
], second[-2000:]
