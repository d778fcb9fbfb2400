"""Prints reference/cases.txt: command lines from all over the globe, with their exact answers.

Each line is the arguments, a bar, and the easting, northing, semi-major, semi-minor and orientation.

    python3 reference/cases.py > reference/cases.txt
"""
from itertools import cycle, product
from mpmath import degrees, mpf, radians
from exact import ellipse, meridian_radius, parallel_radius, project

LATITUDES = ["-89.5", "-62", "-31", "-4", "0", "17", "48", "83"]
FROM_MERIDIAN = [-171, -125, -93, -55, -2, 28, 90, 104, 146]

# These lists' lengths share no factor, so the cases mix them in many ways.
GRIDS = cycle([(3, "0.9996", 500000, 0), (-177, "1", 0, 10000000), (171, "0.5", -250, -75)])
COVARIANCES = cycle(
    [
        ("4e-10", "1e-10", "9e-10", "degrees"),
        ("2.5", "-1.5", "1.25", "arcseconds"),
        ("1e-12", "0", "7e-14", "radians"),
        ("1e-8", "-3e-8", "9e-8", "degrees"),  # flat
        ("0.01", "0.0299999", "0.09", "arcseconds"),  # close to flat
        ("0", "0", "1e-11", "radians"),
        ("0.04", "0.01", "0.03", "degrees"),
    ]
)
IN_METRES = cycle(
    [
        ("0.0004", "0.0001", "0.0009", "metres"),
        ("2500", "-1500", "1250", "metres"),
        ("9", "12", "16", "metres"),  # flat
        ("0", "0", "7e5", "metres"),
    ]
)
IN_DEGREES = {"degrees": 1, "arcseconds": 1 / mpf(3600), "radians": degrees(1)}


def in_degrees(unit, latitude):
    """Returns the degrees of latitude, and of longitude, in one of this unit."""
    if unit == "metres":
        return (degrees(1 / radius(radians(latitude))) for radius in (meridian_radius, parallel_radius))
    return IN_DEGREES[unit], IN_DEGREES[unit]


def print_case(latitude, from_meridian, covariance):
    meridian, scale, false_easting, false_northing = next(GRIDS)
    lat_lat, lat_lon, lon_lon, unit = covariance
    longitude = (meridian + from_meridian + 180) % 360 - 180

    # A pole's answer is the one just short of it.
    exact_latitude = mpf(latitude) * (1 - mpf("1e-15") if abs(float(latitude)) == 90 else 1)
    position, *rates = project(exact_latitude, longitude, meridian, mpf(scale))
    north, east = in_degrees(unit, exact_latitude)
    entries = mpf(lat_lat) * north**2, mpf(lat_lon) * north * east, mpf(lon_lon) * east**2
    answer = position.imag + false_easting, position.real + false_northing, *ellipse(*rates, *entries)
    print(
        f"{latitude} {longitude} --covariance {lat_lat} {lat_lon} {lat_lon} {lon_lon} --unit {unit}",
        f"--central-meridian {meridian} --scale {scale}",
        f"--false-easting {false_easting} --false-northing {false_northing} |",
        *(f"{round(float(number), 6) + 0.0:.6f}" for number in answer),
    )


for latitudes, covariances in (LATITUDES, COVARIANCES), (["-90", "-62", "0", "48", "90"], IN_METRES):
    for latitude, from_meridian in product(latitudes, FROM_MERIDIAN):
        if abs(float(latitude)) >= 31 or not 60 < abs(from_meridian) < 120:
            print_case(latitude, from_meridian, next(covariances))
