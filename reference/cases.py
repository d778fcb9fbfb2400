"""Prints reference/cases.txt: command lines from all over the globe, with their exact answers.

Each line is the arguments, a bar, and the easting, northing, semi-major, semi-minor and orientation.

    python3 reference/cases.py > reference/cases.txt
"""
from itertools import cycle, product
from mpmath import degrees, mpf
from exact import ellipse, project

LATITUDES = ["-89.5", "-62", "-31", "-4", "0", "17", "48", "83"]
FROM_MERIDIAN = [-171, -125, -93, -55, -2, 28, 90, 104, 146]

# These lists' lengths share no factor, so the cases mix them in many ways.
GRIDS = cycle([(3, "0.9996", 500000, 0), (-177, "1", 0, 10000000), (171, "0.5", -250, -75)])
COVARIANCES = cycle(
    [
        ("4e-10", "1e-10", "9e-10", "degrees"),
        ("2.5", "-1.5", "1.25", "arcseconds"),
        ("1e-12", "0", "7e-14", "radians"),
        ("1e-8", "-3e-8", "9e-8", "degrees"),  # flat
        ("0.01", "0.0299999", "0.09", "arcseconds"),  # close to flat
        ("0", "0", "1e-11", "radians"),
        ("0.04", "0.01", "0.03", "degrees"),
    ]
)
IN_DEGREES = {"degrees": 1, "arcseconds": 1 / mpf(3600), "radians": degrees(1)}

for latitude, from_meridian in product(LATITUDES, FROM_MERIDIAN):
    if abs(float(latitude)) < 31 and 60 < abs(from_meridian) < 120:
        continue
    meridian, scale, false_easting, false_northing = next(GRIDS)
    lat_lat, lat_lon, lon_lon, unit = next(COVARIANCES)
    longitude = (meridian + from_meridian + 180) % 360 - 180
    position, *rates = project(mpf(latitude), longitude, meridian, mpf(scale))
    entries = (mpf(entry) * IN_DEGREES[unit] ** 2 for entry in (lat_lat, lat_lon, lon_lon))
    answer = position.imag + false_easting, position.real + false_northing, *ellipse(*rates, *entries)
    print(
        f"{latitude} {longitude} --covariance {lat_lat} {lat_lon} {lat_lon} {lon_lon} --unit {unit}",
        f"--central-meridian {meridian} --scale {scale}",
        f"--false-easting {false_easting} --false-northing {false_northing} |",
        *(f"{round(float(number), 6) + 0.0:.6f}" for number in answer),
    )
