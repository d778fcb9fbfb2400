"""Works out the expected values in the tests, by methods that share nothing with the program's.

The projection is the exact one: the length of the meridian's arc, continued to a complex latitude.
Its derivative has a closed form, and the ellipse comes from a general eigenvalue solver.
It needs mpmath.

    python3 reference/exact.py LAT LON CENTRAL_MERIDIAN SCALE [LAT_LAT LAT_LON LON_LON]
"""
import sys
from mpmath import mp, mpf, mpc, matrix, nstr
from mpmath import atan, atan2, atanh, cos, degrees, eigsy, exp, findroot, pi, quad, radians
from mpmath import sin, sqrt, tan

mp.dps = 40
RADIUS = mpf(6378137)
FLATTENING = 1 / mpf("298.257223563")
E2 = FLATTENING * (2 - FLATTENING)


def stereographic(latitude):
    """Returns exp(-isometric latitude), which unlike that latitude is smooth across the north pole."""
    return tan(pi / 4 - latitude / 2) * exp(sqrt(E2) * atanh(sqrt(E2) * sin(latitude)))


def meridian_radius(latitude):
    return RADIUS * (1 - E2) / (1 - E2 * sin(latitude) ** 2) ** 1.5


def parallel_radius(latitude):
    return RADIUS * cos(latitude) / sqrt(1 - E2 * sin(latitude) ** 2)


def project(latitude, longitude, central_meridian, scale):
    """Returns the position, and its change per degree of latitude and of longitude.

    Each is northing + i * easting. The fix can't be a pole. Beyond 90 degrees from the central
    meridian, the arc goes on over the nearer pole, or from the equator over the north one.
    """
    if latitude < 0:
        position, per_latitude, per_longitude = project(-latitude, longitude, central_meridian, scale)
        return -position.conjugate(), per_latitude.conjugate(), -per_longitude.conjugate()

    latitude = radians(latitude)
    target = stereographic(latitude) * exp(mpc(0, -radians(longitude - central_meridian)))
    guess = pi / 2 - 2 * atan(target)
    root = findroot(lambda z: stereographic(z) - target, (guess, guess * 0.9999 + 1e-9))
    per_degree = scale * parallel_radius(root) * radians(1)
    return (
        scale * quad(meridian_radius, [0, root]),
        per_degree * meridian_radius(latitude) / parallel_radius(latitude),
        per_degree * 1j,
    )


def ellipse(per_latitude, per_longitude, lat_lat, lat_lon, lon_lon):
    jacobian = matrix(
        [[per_latitude.real, per_longitude.real], [per_latitude.imag, per_longitude.imag]]
    )
    covariance = matrix([[lat_lat, lat_lon], [lat_lon, lon_lon]])
    variances, axes = eigsy(jacobian * covariance * jacobian.T)
    orientation = degrees(atan2(axes[1, 1], axes[0, 1])) % 180
    return sqrt(variances[1]), sqrt(abs(variances[0])), orientation


if __name__ == "__main__":
    numbers = [mpf(word) for word in sys.argv[1:]]
    vectors = project(*numbers[:4])
    for name, vector in zip(["position", "per latitude", "per longitude"], vectors):
        print(name, "east", nstr(vector.imag, 15), "north", nstr(vector.real, 15))
    if numbers[4:]:
        print("ellipse", *(nstr(x, 12) for x in ellipse(*vectors[1:], *numbers[4:])))
