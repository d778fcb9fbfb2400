# error-ellipse

Turns a position fix's latitude-longitude covariance into an error ellipse on a transverse Mercator grid of WGS 84, and copies the semi-axes and orientation for pasting into a drawing.

Build it with `stet build`, which writes tmp/main. This is a fix in Paris, in UTM zone 31:

    $ tmp/main 48.8582 2.2945 --covariance 4e-14 1e-14 1e-14 9e-14 \
        --central-meridian 3 --scale 0.9996 --false-easting 500000
    grid position: easting 448251.7952 m, northing 5411932.6777 m
    error ellipse (one sigma, oriented clockwise from grid north):
    semi-major 0.0239 m, semi-minor 0.0202 m, orientation 43.77 deg
    copied the semi-axes and orientation to the clipboard

- The latitude, longitude and central meridian are in degrees, with south and west negative. `--false-easting` and `--false-northing` are in metres, and are 0 if they're left out.
- The covariance is all four entries, row by row, with latitude first. It's in square degrees, unless you add `--unit arcseconds` or `--unit radians`.
- If the covariance is flat, or close to flat, a note after the ellipse says so.
- The line that begins `semi-major` is what's copied. That needs a desktop, and on Linux `wl-copy`, `xclip` or `xsel`. `--no-copy` leaves the clipboard alone.

It exits with 1 if the input is refused, 2 for a mistake in the command line, 3 if the output was lost, and 4 if the ellipse was printed but couldn't be copied.

## What's proved
- Once they're rounded for printing, the semi-major axis is at least the semi-minor, neither is negative, and the orientation is at least 0 and less than 180. They're held as exact decimals, so none can be a NaN.
- A covariance that's found to be singular is marked as flat, and has a minor axis of zero. One with a variance of zero is always found to be. Finding the other singular ones is only tested.
- A covariance that isn't symmetric, or has a negative variance on its diagonal, is refused. One with neither fault and no correlation passes that check.
- Whatever is copied has already been printed, letter for letter.

## What's only tested
- The projection and its derivatives, against the exact projection in reference/exact.py, and against differences all over the globe.
- That the ellipse is the projected covariance's, and that a singular covariance gets one at all.
- The notes on flatness, and refusing a correlation beyond 1 or -1.
- That each argument reaches its place, and each number its label.
- That the copy is made, and reads back as the printed values. The tests use stand-ins for the clipboard programs.
