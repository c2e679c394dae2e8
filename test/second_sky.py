"""Where the stars and the Sun stand, worked out in other ways than the program's.

A star is placed by the Earth's rotation angle and the drift of its pole (IERS Conventions 2010),
and the Sun by solving Kepler's equation for the Earth's orbit. Angles are in degrees, and `days`
are since J2000.
"""
from math import atan2, cos, degrees, hypot, radians, sin, sqrt, tau


def rotation(longitude, days):
    """How far the Earth has turned, which is about the right ascension that's overhead."""
    return 360 * (0.7790572732640 + 1.00273781191135448 * days) + longitude


def direction(latitude, longitude, star, days):
    """The azimuth and altitude of a J2000 (ra, dec)."""
    ra, dec = map(radians, star)
    x, y, z = cos(dec) * cos(ra), cos(dec) * sin(ra), sin(dec)
    t = days / 36525
    drift = radians((2004.1919 - (0.4298 + 0.1986 * t) * t) * t / 3600)
    sideways = radians(-22.4073 * t * t / 3600)
    x, z = x * cos(drift) - z * sin(drift), x * sin(drift) + z * cos(drift)
    y, z = y - z * sideways, z + y * sideways
    spin = radians(rotation(longitude, days))
    out, east = x * cos(spin) + y * sin(spin), y * cos(spin) - x * sin(spin)
    tilt = radians(latitude)
    north, up = z * cos(tilt) - out * sin(tilt), z * sin(tilt) + out * cos(tilt)
    return degrees(atan2(east, north)) % 360, degrees(atan2(up, hypot(east, north)))


def sun(days):
    """The Sun's J2000 (ra, dec)."""
    t = days / 36525
    e = 0.01671123 - 0.00004392 * t
    perihelion = radians(102.93768193 + 0.32327364 * t)
    eccentric = mean = radians(100.46457166 + 35999.37244981 * t) - perihelion
    for _ in range(6):
        eccentric = mean + e * sin(eccentric)
    longitude = perihelion + atan2(sqrt(1 - e * e) * sin(eccentric), cos(eccentric) - e) + tau / 2
    obliquity = radians(23.43928 - 0.01294668 * t)
    x, y, z = cos(longitude), sin(longitude) * cos(obliquity), sin(longitude) * sin(obliquity)
    return degrees(atan2(y, x)), degrees(atan2(z, hypot(x, y)))
