#!/usr/bin/env python3
"""Compares the built program's whole report with a model that tries every second.

The model's geometry takes another route than the program's: true anomalies in the inertial frame,
and sites that turn with the IAU 1982 sidereal time. It shares the program's physics.
"""
import itertools
import os
import subprocess
from datetime import datetime, timezone
from math import asin, atan, cos, degrees, dist, radians, sin, sqrt, tan

EPOCH = 1_799_280_000  # 2027-01-07
START, END = EPOCH + 5 * 86_400, EPOCH + 5 * 86_400 + 4 * 3600
SITES = [("Svalbard", 78.23, 15.39, 5), ("Santiago", -33.15, -70.67, 10), ("Guam", 13.6, 144.9, 0)]
SATELLITES = [(6928, 0.001, 53, 60 * n, 20, 100 * n - 300) for n in range(6)] + [
    (7178, 0.002, 98.6, 40, 90, 10),
    (10_000, 0.3, 40, 200, 300, 0),
]
RADIUS, POLAR_RADIUS = 6378.137, 6356.752314245


def satellite_at(elements, second):
    axis, e = elements[:2]
    inclination, node, perigee, mean = map(radians, elements[2:])
    motion = sqrt(398_600.4418 / axis**3)
    turned = motion * (second - EPOCH)
    drift = 1.5 * 1.0826298e-3 * (RADIUS / (axis * (1 - e * e))) ** 2 * turned
    node -= drift * cos(inclination)
    perigee += drift * (2 - 2.5 * sin(inclination) ** 2)
    mean += turned + drift * sqrt(1 - e * e) * (1 - 1.5 * sin(inclination) ** 2)
    anomaly = mean
    for _ in range(25):
        anomaly = mean + e * sin(anomaly)
    angle = perigee + 2 * atan(sqrt((1 + e) / (1 - e)) * tan(anomaly / 2))
    radius = axis * (1 - e * cos(anomaly))
    return (
        radius * (cos(node) * cos(angle) - sin(node) * sin(angle) * cos(inclination)),
        radius * (sin(node) * cos(angle) + cos(node) * sin(angle) * cos(inclination)),
        radius * sin(angle) * sin(inclination),
    )


def sees_any(site, second, satellites):
    centuries = (second - 946_728_000) / 86_400 / 36_525
    sidereal = (67_310.54841 + (876_600 * 3600 + 8_640_184.812866) * centuries) / 240
    latitude, angle = radians(site[1]), radians(site[2] + sidereal)
    reduced = atan(POLAR_RADIUS / RADIUS * tan(latitude))
    from_axis = RADIUS * cos(reduced)
    here = (from_axis * cos(angle), from_axis * sin(angle), POLAR_RADIUS * sin(reduced))
    up = (cos(latitude) * cos(angle), cos(latitude) * sin(angle), sin(latitude))
    return any(
        degrees(asin(sum((a - b) * c for a, b, c in zip(there, here, up)) / dist(there, here)))
        >= site[3]
        for there in satellites
    )


def stamp(second):
    return datetime.fromtimestamp(second, timezone.utc).strftime("%Y-%m-%dT%H:%M:%SZ")


def describe(start, length):
    return f"{stamp(start)} to {stamp(start + length)}  {length:,} s\n"


def section(title, seen):
    gaps, second = [], START
    for is_seen, run in itertools.groupby(seen):
        length = len(list(run))
        if not is_seen:
            gaps.append((second, length))
        second += length
    assert len(gaps) > 1, f"{title} has too few gaps to test much"
    return (
        f"\n{title}: {len(gaps)} gaps, {seen.count(False):,} s in all\n"
        + "".join(f"  gap      {describe(*gap)}" for gap in gaps)
        + f"  longest  {describe(*max(gaps, key=lambda gap: gap[1]))}"
    )


with open("sites.csv", "w") as file:
    print("name,latitude,longitude,min_elevation", file=file)
    for site in SITES:
        print(*site, sep=",", file=file)
with open("elements.csv", "w") as file:
    file.write("epoch,semi_major_axis_km,eccentricity,inclination,")
    file.write("raan,arg_of_perigee,mean_anomaly\n")
    for elements in SATELLITES:
        print(stamp(EPOCH), *elements, sep=",", file=file)

seconds = []
for second in range(START, END):
    satellites = [satellite_at(elements, second) for elements in SATELLITES]
    seconds.append([sees_any(site, second, satellites) for site in SITES])

expected = f"Span: {describe(START, END - START)}"
for index, site in enumerate(SITES):
    expected += section(f"Site {site[0]}", [views[index] for views in seconds])
expected += section("Constellation", [any(views) for views in seconds])

command = [os.environ["PROGRAM"], "run", "sites.csv", "elements.csv"]
actual = subprocess.check_output(command + ["--start", stamp(START), "--end", stamp(END)], text=True)
assert actual == expected, f"expected:\n{expected}\nbut got:\n{actual}"
