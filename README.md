# error-ellipse

A surveyor's position fix comes with an uncertainty in latitude and longitude, but the drawing is on a grid. This command turns that uncertainty into an error ellipse on a transverse Mercator grid of WGS 84, such as a UTM zone. It prints the ellipse's two semi-axes and its orientation, and copies them for pasting into the drawing. It takes one fix, or a whole job from a file.

## A single fix
Build the program with `stet build`, which writes tmp/main. Then give it the fix, its covariance and the grid. This is a fix in Paris, in UTM zone 31:

    $ tmp/main 48.8582 2.2945 --covariance 4e-14 1e-14 1e-14 9e-14 \
        --central-meridian 3 --scale 0.9996 --false-easting 500000 --no-copy
    grid position: easting 448251.7952 m, northing 5411932.6777 m
    error ellipse (one sigma, oriented clockwise from grid north):
    semi-major 0.0239 m, semi-minor 0.0202 m, orientation 43.77 deg

The examples all have `--no-copy`, so that they run anywhere. Leave it out, and the line that begins `semi-major` is also copied to the clipboard. That needs a desktop, and on Linux `wl-copy`, `xclip` or `xsel`.

- The latitude, longitude and central meridian are in degrees, with south and west negative. `--false-easting` and `--false-northing` are in metres, and are 0 if they're left out.
- The covariance is all four entries, row by row, with latitude first. It's in square degrees, unless you add `--unit arcseconds`, `--unit radians` or `--unit metres`. Square metres are on the ellipsoid, along true north and then true east.
- The ellipse is the standard one, of one sigma. Lengths are rounded to 0.1 mm, and the orientation to 0.01 degrees.
- If the covariance is flat along some direction, or close to flat, a note after the ellipse says so.

The command exits with 1 if the input is refused, 2 for a mistake in the command line, 3 if the output was lost, and 4 if the ellipse was printed but couldn't be copied. NOTES.md has the finer rules.

## A job from a file
`--points FILE`, or `--points -` for standard input, takes the place of the fix and `--covariance`. The other options apply to every point.

    $ cat > tmp/job.csv <<EOF
    name,latitude,longitude,sigma_north,sigma_east,correlation
    A,52,5,0.03,0.04,-0.6
    B,52,5,0.03,0.04,1
    EOF
    $ tmp/main --points tmp/job.csv \
        --central-meridian 3 --scale 0.9996 --false-easting 500000 --no-copy
    name,easting_m,northing_m,semi_major_m,semi_minor_m,orientation_deg,note
    A,637294.3659,5762926.8129,0.0453,0.0212,120.46,
    B,637294.3659,5762926.8129,0.0500,0.0000,51.55,flat

The table has a row for each point, in the file's order. The note is `flat`, `close to flat` or empty, and a name is quoted only if it holds a comma or a quote. The copy has a line for each point, such as `A: semi-major 0.0453 m, semi-minor 0.0212 m, orientation 120.46 deg`.

The file is UTF-8 CSV, as a spreadsheet saves it. Empty lines, rows of empty cells and spaces around a value are ignored. The first row names the columns, in any order and letter case. It needs `name`, `latitude`, `longitude` and just one of these two sets, and other columns are ignored:
- `lat_lat`, `lat_lon`, `lon_lat` and `lon_lon` give the covariance, in the square of `--unit`.
- `sigma_north` and `sigma_east` are always in metres, and can't be negative. They may have a `correlation`, which is 0 without that column.

A name is any text that isn't empty and has no control character, and names may repeat. The last line needs no line end, so a file that's cut inside its last number can't be detected.

A row is bad if it has more or fewer cells than the header, a bad name or sigma, or values that a single run wouldn't take. Each bad row is reported on standard error, with the line on which it starts. The command then prints no table, copies nothing and exits with 1. It does the same if the file can't be read, has no points, mixes the two sets, or lacks or repeats a column.

Don't use ditto marks (`"`). CSV reads one as a quote, which swallows the rows below it as far as the next one. To catch that, a row is also bad if any one of its cells holds both a line break and enough commas for a whole row, which is at least the number of the header's columns, less one. So under a header of six columns, a remark of several lines may have at most four commas. Marks in different columns, or in rows that are short of cells, may not be caught, and a point can then be lost in silence.

## The ellipse as it goes on a plan
`--plan` gives the ellipse at 95%, in whole millimetres and whole degrees, for a single fix or a file.

    $ tmp/main 48.8582 2.2945 --covariance 4e-14 1e-14 1e-14 9e-14 --plan \
        --central-meridian 3 --scale 0.9996 --false-easting 500000 --no-copy
    grid position: easting 448251.7952 m, northing 5411932.6777 m
    error ellipse (95%, oriented clockwise from grid north):
    semi-major 58 mm, semi-minor 49 mm, orientation 44 deg (95%)

- Both semi-axes are multiplied by the square root of -2 ln 0.05, about 2.4477. The three numbers are rounded once, from the unrounded ellipse.
- A table has them in the same places, with the axes under `semi_major_95_mm` and `semi_minor_95_mm`. Each line of its copy is such as `P1: semi-major 58 mm, semi-minor 49 mm, orientation 44 deg (95%)`.

## Warnings
A warning is one line on standard error, beginning `error-ellipse: warning:`. It changes nothing on standard output, in the copy or in the exit code, and it's the same with `--plan` and `--no-copy`. A run that's refused gets none.

- **The correlation may be under another name.** A file of sigmas has no `correlation` column, and has an ignored column with a title. The warning says that the correlation is taken as 0, and lists those titles.
- **`--unit` is ignored.** A file of sigmas is run with `--unit` as anything but `metres`, even as `degrees`. The sigmas stay in metres. There's no warning when the option is left out.
- **The fix is on the far side of the globe,** more than 90 degrees of longitude from the central meridian, the shorter way round. It's still projected, and the warning suggests checking the signs. A file gets one such warning, which gives the first such row as `line N`.

## What's proved and what's only tested
**That the ellipse is the right one for your fix is only partly proved.** The work has three steps. The projection gives the grid position and the stretch at the fix, the covariance is turned into two sigmas and a correlation, and those are carried through the stretch to an ellipse. Only the lengths of the axes in the last step are proved right, and only for errors of a survey's size. The first two steps and the orientation's value are tested, by comparing the whole command with exact answers from all over the globe.

These things are proved, for any run that doesn't panic, and within the limits in the last section:
- **The numbers make an ellipse.** The semi-major axis is at least the semi-minor, neither is negative or a NaN, and the orientation is at least 0 and less than 180 degrees.
- **A bad covariance is refused.** That's one that isn't symmetric, has a negative variance or has an impossible correlation. So is a negative sigma. A run that's refused prints no ellipse and copies nothing.
- **A single fix's valid covariance gets its ellipse,** unless the projection refuses the fix or gives enormous numbers. When it does that is only tested.
- **A flat covariance is pointed out,** and gets a minor axis of zero. One that's short of flat is never called flat, and a thin ellipse is called close to flat.
- **What you paste is what was printed.** It reads back as exactly the same values, and ends with `(95%)` just when `--plan` is given. Unless you give `--no-copy`, the copy is always tried once the ellipse is printed, and the command only exits with 0 if the clipboard reported success. With `--no-copy`, nothing is copied.
- **No row of a file is lost, added or moved.** Each gets what a single run's code gives for its numbers, under its own name. If any row is bad, there's no table, and the rows that are listed as bad are just those that give no point. This starts from the rows and cells that the file was split into.
- **Each warning is given just when its rule says,** and never on a run that's refused.

These things are only tested:
- A file is split into the right rows and cells, its lines are counted rightly, and ditto marks are caught. A good header and a good row are accepted.
- Each number is read rightly from its text, each argument reaches its place, and the easting and northing reach their labels.
- `--plan` changes no grid position, note, refusal or exit code.
- Warnings and the reports of bad rows reach standard error in the right words.
- The copy reaches the clipboard program. The tests use stand-ins for those programs.
- A job of 100,000 points is done in good time. It takes less than a second, and about 50 MB.

The limits on a latitude, a longitude, the scale and a name are checked on every run, as they're read. So is that the ellipse's direction is a finite number. If it weren't, the program would panic before it printed anything, but no test has made that happen.

### The limits of the proofs
The program works beyond these limits, but there it's only tested. `stet prove --list-claims -v` gives the exact claims.
- The proofs on a matrix's correlation, and so on whether it's accepted or flat, are for variances that are zero or from 1e-50 to 1e50. That it gets its ellipse is for variances of up to 1e10.
- They work on the nearest 64-bit floats, so they leave out a correlation that's up to 1e-14 short of ±1, or less than 1e-12 beyond ±1.00001, and a file's `correlation` that's right on that limit. The far side is judged on floats too.
- The proofs on the axes, and on what's close to flat, are for sigmas of up to 2 arcseconds or 60 m, at a scale near 1. What's proved is the sum of the axes' squares and their product, which puts each within 0.1 mm of the true one before it's rounded. Rounding moves it by at most 0.0501 mm, or by 0.501 mm at 95%, and a flat ellipse's minor axis is just set to zero.
- An ellipse of at least a micron is proved to be called close to flat if its minor axis is at most 0.0031 of its major, and not to be if that's 0.0032 or more.

## Working on it
`stet test --scripts` runs the tests, and `stet prove` checks the proofs. Start reading at src/main.stet, which hands a run to src/single_fix.stet or src/points_file.stet. The tests of the whole command are in src/end_to_end/, and test/ has scripts that try the built program. The exact answers are in reference/cases.txt, which reference/cases.py writes from the projection in reference/exact.py.
