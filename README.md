# error-ellipse

Turns a position fix's latitude-longitude covariance into an error ellipse on a transverse Mercator grid of WGS 84, and copies the semi-axes and orientation for pasting into a drawing.

Build it with `stet build`, which writes tmp/main. This is a fix in Paris, in UTM zone 31:

    $ tmp/main 48.8582 2.2945 --covariance 4e-14 1e-14 1e-14 9e-14 \
        --central-meridian 3 --scale 0.9996 --false-easting 500000
    grid position: easting 448251.7952 m, northing 5411932.6777 m
    error ellipse (one sigma, oriented clockwise from grid north):
    semi-major 0.0239 m, semi-minor 0.0202 m, orientation 43.77 deg
    copied the semi-axes and orientation to the clipboard

- The latitude, longitude and central meridian are in degrees, with south and west negative. `--false-easting` and `--false-northing` are in metres, and are 0 if they're left out.
- The covariance is all four entries, row by row, with latitude first. It's in square degrees, unless you add `--unit arcseconds` or `--unit radians`.
- If the covariance is flat, or close to flat, a note after the ellipse says so.
- The line that begins `semi-major` is what's copied. That needs a desktop, and on Linux `wl-copy`, `xclip` or `xsel`. `--no-copy` leaves the clipboard alone.

It exits with 1 if the input is refused, 2 for a mistake in the command line, 3 if the output was lost, and 4 if the ellipse was printed but couldn't be copied.

## What's proved
The proofs are about runs that don't panic. They take the covariance's signs, zeros and symmetry from its typed digits, and everything else from the nearest 64-bit floats. "In range" below means that each variance is zero, or from 1e-50 to 1e50. That's a limit of the proofs, and not of the program.

- **Refusals.** If the covariance isn't symmetric or has a negative variance on its diagonal, the command exits with 1. So it does for a variance of zero with an off-diagonal entry that isn't zero, and for a covariance in range whose correlation is beyond ±1.000011. Whenever it exits with 1 or 2, it has printed no ellipse and copied nothing.
- **A valid covariance gets its ellipse.** If it's symmetric and in range, with variances of at most 1e10 and a correlation within ±1.000009, the command writes out an ellipse, unless the projection refuses the fix or gives enormous numbers. When the projection does that is only tested.
- **The printed numbers.** The semi-major axis is at least the semi-minor, neither is negative, and the orientation is at least 0 and less than 180. They're held as exact decimals, so none can be a NaN, and each is printed between its own label and unit.
- **Flat covariances.** If a covariance in range is singular, its printed minor axis is zero, and the note says that it's flat. One in range whose correlation is more than 1e-14 short of ±1 is never called flat. An ellipse that's found to be close to flat gets that note, and any other gets none.
- **The copy.** What's copied is the whole line on which the ellipse was printed, and it reads back as exactly those three values. After printing an ellipse, the command always tries the copy, and only exits with 0 if the clipboard reported success. With `--no-copy`, nothing is copied.
- **The size of the axes.** Before they're rounded, they're those of the covariance as the Jacobian carries it. Their squares add up to its trace, and they multiply to the root of its determinant, each to within 2e-9 m². Rounding moves each by at most 0.0501 mm, apart from a singular covariance's minor axis, which is set to zero. That's proved for sigmas of up to 2 arcseconds, and a Jacobian of up to 2e7 m per radian, as it is at a scale near 1. It starts from the sigmas and the correlation, and takes the Jacobian as given.
- **Close to flat.** Within those same limits, take an ellipse whose semi-major axis is at least a micron, and whose covariance isn't singular. It's found to be close to flat if its minor axis is at most 0.0031 of its major, and never if it's 0.0032 or more.

## What's only tested
- The projection and its derivatives, against the exact projection in reference/exact.py on both sides of the globe, and against differences.
- That the projection accepts any fix within 60 degrees of longitude of the central meridian, or at least 30.2 degrees from the equator. Also that its numbers aren't enormous at a scale of up to 50, with false offsets of up to 1e14 m.
- The orientation, the grid position, the axes of a larger ellipse, and turning the matrix and its unit into sigmas and a correlation. The whole command is compared with the exact answers in reference/cases.txt, which reference/cases.py writes.
- Deciding that a larger or smaller ellipse is close to flat, and recognising a covariance that's singular as it's typed, but not quite once it's read as floats.
- Reading an entry's sign and digits from its text, and the sigmas and correlation of a covariance that isn't in range.
- That each argument reaches its place, and the easting and northing their labels.
- That the copy reaches the clipboard program. The tests use stand-ins for those.

## What's checked at run time
- That the latitude, the longitudes and the scale are within their limits, as they're read.
- That the ellipse's direction is a finite number. If it weren't, the program would panic before it printed anything. Tests with extreme inputs haven't made that happen, and it's proved to be the only way that carrying a covariance to an ellipse could panic.
