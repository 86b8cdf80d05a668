#!/usr/bin/env python3
# Visits a large office twice with the built program and a file of boxes: 25 switches, each with 39
# phones and an access point, and about 2,500 devices. In between, all that's on Wi-Fi roams, and a
# switch is plugged into one phone. Only that switch may stand out.
import csv

from visits import LargeOffice, changes_in, mac, switch_count, visit

count = switch_count(25)
office = LargeOffice(count)
arguments = ["--pause", "1s", "--boxes", "boxes.csv"]
rows = [["name", "kind", "address", "switch", "socket"]]
mobiles = []
for at in range(count):
    rows.append([f"AP {at}", "wifi", "", f"s{at}", 40])
    mobiles += [office.add_device(f"s{at}", 40) for _ in range(20)]
    for port in range(1, 40):
        rows.append([f"Phone {at}, {port}", "phone", office.add_device(f"s{at}", port), "", ""])
        office.add_device(f"s{at}", port)

with open("boxes.csv", "w", newline="", encoding="utf-8-sig") as file:
    csv.writer(file).writerows(rows)

first = visit(office, *arguments)
assert first.count("(phone) with 1 device\n") == 39 * count, first[:2000]
assert first.count("(wifi) with 20 devices\n") == count, first[:2000]
assert "UNLISTED" not in first and "Warnings" not in first

for at, address in enumerate(mobiles):
    office.devices[address] = (None, f"s{at % count}", 40)
del office.devices[mobiles[0]]
office.devices[mac(0x8000)] = ("cam", "s1", 4)

second = visit(office, *arguments)
assert second.count("UNLISTED") == 1, second[:2000]
assert changes_in(second) == [
    "Newly found: a probable unlisted switch on s1 socket 4",
    f"New: cam ({mac(0x8000)}): the unlisted switch on s1 socket 4",
    "On Wi-Fi: 0 new, 1 not heard this time",
], second[-2000:]
