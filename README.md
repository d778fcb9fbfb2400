# error-ellipse

Turns a position fix's latitude-longitude covariance into an error ellipse on a transverse Mercator grid of WGS 84, and copies the semi-axes and orientation for pasting into a drawing. It takes one fix, or a whole job from a file.

Build it with `stet build`, which writes tmp/main. This is a fix in Paris, in UTM zone 31:

    $ tmp/main 48.8582 2.2945 --covariance 4e-14 1e-14 1e-14 9e-14 \
        --central-meridian 3 --scale 0.9996 --false-easting 500000
    grid position: easting 448251.7952 m, northing 5411932.6777 m
    error ellipse (one sigma, oriented clockwise from grid north):
    semi-major 0.0239 m, semi-minor 0.0202 m, orientation 43.77 deg
    copied the semi-axes and orientation to the clipboard

- The latitude, longitude and central meridian are in degrees, with south and west negative. `--false-easting` and `--false-northing` are in metres, and are 0 if they're left out.
- The covariance is all four entries, row by row, with latitude first. It's in square degrees, unless you add `--unit arcseconds`, `--unit radians` or `--unit metres`. Square metres are on the ellipsoid, along true north and then true east.
- If the covariance is flat, or close to flat, a note after the ellipse says so.
- The line that begins `semi-major` is what's copied. That needs a desktop, and on Linux `wl-copy`, `xclip` or `xsel`. `--no-copy` leaves the clipboard alone.

It exits with 1 if the input is refused, 2 for a mistake in the command line, 3 if the output was lost, and 4 if the ellipse was printed but couldn't be copied.

## A job from a file
`--points FILE`, or `--points -` for standard input, takes the place of the fix and `--covariance`. The other options apply to every point.

    $ cat job.csv
    name,latitude,longitude,sigma_north,sigma_east,correlation
    A,52,5,0.03,0.04,-0.6
    B,52,5,0.03,0.04,1
    $ tmp/main --points job.csv --central-meridian 3 --scale 0.9996 --false-easting 500000
    name,easting_m,northing_m,semi_major_m,semi_minor_m,orientation_deg,note
    A,637294.3659,5762926.8129,0.0453,0.0212,120.46,
    B,637294.3659,5762926.8129,0.0500,0.0000,51.55,flat
    copied the semi-axes and orientation to the clipboard

The file is UTF-8 CSV, as a spreadsheet saves it. Empty lines, rows of empty cells and spaces around a value are ignored. The first row names the columns, in any order and letter case. Tabs, no-break spaces and byte order marks at either end of a title are ignored too. It needs `name`, `latitude`, `longitude` and just one of these sets, and other columns are ignored:
- `lat_lat`, `lat_lon`, `lon_lat` and `lon_lon`: the covariance, in the square of `--unit`.
- `sigma_north` and `sigma_east`, which are always in metres and can't be negative, and optionally `correlation`, which is 0 without that column.

A name is any text that isn't empty and has no control character. Names may repeat.

The last line needs no line end, so a file that's cut inside its last number can't be detected.

- The table has a row for each point, in the file's order. The note is `flat`, `close to flat` or empty. A name is quoted only if it holds a comma or a quote.
- The copy has a line for each point, such as `A: semi-major 0.0453 m, semi-minor 0.0212 m, orientation 120.46 deg`.
- A row is bad if it has more or fewer cells than the header, a bad name or sigma, or values that a single run wouldn't take. Each is reported on standard error, with the line on which it starts. The command then prints no table, copies nothing and exits with 1. So it does if the file can't be read, has no points, mixes the two sets, or lacks or repeats a column.
- A row is also bad if any one of its cells holds both a line break and enough commas for a whole row: at least the number of the header's columns, less one. That's how a ditto mark (`"`) reads when it has swallowed the rows below, up to the next one in its column. So under a header of six columns, a remark of several lines may have at most four commas. Marks in different columns, or in rows that are short of cells, may not be caught.

## The ellipse as it goes on a plan
`--plan` gives the ellipse at 95%, in whole millimetres and whole degrees, for a single fix or a file.

    $ tmp/main 48.8582 2.2945 --covariance 4e-14 1e-14 1e-14 9e-14 --plan \
        --central-meridian 3 --scale 0.9996 --false-easting 500000
    grid position: easting 448251.7952 m, northing 5411932.6777 m
    error ellipse (95%, oriented clockwise from grid north):
    semi-major 58 mm, semi-minor 49 mm, orientation 44 deg (95%)
    copied the semi-axes and orientation to the clipboard

- Both semi-axes are multiplied by the square root of -2 ln 0.05, about 2.4477. The three numbers are rounded once, from the unrounded ellipse. If the axes are then the same, the orientation is 0.
- A table has them in the same places, with the axes under `semi_major_95_mm` and `semi_minor_95_mm`. Each line of its copy is such as `P1: semi-major 58 mm, semi-minor 49 mm, orientation 44 deg (95%)`.
- The grid position, the notes on flatness, what's refused and the exit codes don't change. So a minor axis that merely rounds to 0 mm isn't called flat.

## Warnings
A warning is one line on standard error, beginning `error-ellipse: warning:`. It changes nothing on standard output, in the copy or in the exit code, and it's the same with `--plan` and `--no-copy`. A run that's refused gets none.

- **The correlation may be under another name.** A file of sigmas has no `correlation` column, and has an ignored column with a title. The warning says that the correlation is taken as 0, and lists those titles.
- **`--unit` is ignored.** A file of sigmas is run with `--unit` as anything but `metres`, even as `degrees`. The sigmas stay in metres. There's no warning when the option is left out.
- **The fix is on the far side of the globe,** more than 90 degrees of longitude from the central meridian, the shorter way round. It's still projected, and the warning suggests checking the signs. A file gets one such warning, which gives the first such row as `line N`.

## What's proved
The proofs cover what's refused, which warnings are given, the step from sigmas and a correlation to the axes, and what's printed and copied. **That the ellipse is the right one for your fix is only partly proved.** The projection, turning a matrix and its unit into sigmas and a correlation, and the orientation's value are only tested.

The rules hold with and without `--plan`, unless they say otherwise, in any run that doesn't panic. They take a covariance's signs, zeros and symmetry from its typed digits, and everything else from the nearest 64-bit floats. A covariance is "in range" if each variance is zero, or from 1e-50 to 1e50. That's a limit of the proofs, and not of the program.

### A single fix
- **Refusals.** The command exits with 1 if the covariance isn't symmetric, has a negative variance on its diagonal, or has a variance of zero and an off-diagonal entry that isn't zero. So it does for one in range whose correlation is beyond ±1.00001 by 1e-12 or more. Whenever it exits with 1 or 2, it has printed no ellipse and copied nothing.
- **A valid covariance gets its ellipse.** That's one that's symmetric and in range, with variances of at most 1e10 and a correlation within ±1.00001, the limit included. The exception is where the projection refuses the fix or gives enormous numbers, and when it does that is only tested.
- **The printed numbers.** The semi-major axis is at least the semi-minor, neither is negative, and the orientation is at least 0 and less than 180. None is a NaN, and each stands between its own label and unit. With `--plan` they're whole numbers, and the orientation is 0 if the axes are the same. The line above them says 95% with `--plan`, and one sigma without.
- **Flat covariances.** A covariance in range that's singular, or whose correlation is from ±1 to ±1.00001, gets a minor axis of zero, and the note that it's flat. One in range whose correlation is more than 1e-14 short of ±1 is never called flat. Any ellipse that isn't flat has a note just when it's found to be close to flat.
- **The copy.** It's the whole line on which the ellipse was printed, and reads back as exactly those three values. It ends with `(95%)` just when `--plan` is given. Once an ellipse is printed, the copy is always tried, and the command only exits with 0 if the clipboard reported success. With `--no-copy`, nothing is copied.

### The axes, for a single fix or a file
These start from the sigmas, the correlation and the projection's stretch at the fix (its Jacobian), and take those as right. They're proved for sigmas of up to 2 arcseconds or 60 m, at a scale near 1: a stretch of up to 2e7 m per radian, or 3 m per metre.

- **Before rounding,** each axis is within 0.1 mm of the true one. That follows from two sums: the axes' squares add up to the trace of the covariance on the grid, and the axes multiply to the root of its determinant, each to within 2e-9 m². That they're closer than this is only tested, and the next two rules start from these unrounded axes.
- **Rounding** moves an axis by at most 0.0501 mm. With `--plan`, each is within 0.501 mm of the unrounded axis times 2.4477468306808165. Either way, a singular covariance's minor axis is just set to zero.
- **Close to flat.** An ellipse is found to be close to flat if its minor axis is at most 0.0031 of its major, and never if it's 0.0032 or more. That's for a covariance that isn't singular, and a semi-major axis of at least a micron.

### A file
These start from the file's rows and cells, since splitting it into those is only tested. So is that a good header and a good row are accepted.

- **No point is lost, added or moved.** The table has one row for each row after the header, in the same order. Each has that row's name, and the position, ellipse and note that a single run's code gives for that row's numbers. The table's header and ellipses are a plan's just when `--plan` is given.
- **Bad rows.** A table is only printed if every row has as many cells as the header, and its fix and its errors are accepted. Otherwise the command exits with 1, prints no table and copies nothing. The rows that it lists as bad are just those that give no point, in order.
- **Swallowed rows.** No table is printed if the header or a row is found to have a cell that may have swallowed rows. Finding such a cell is only tested.
- **The header.** One that's accepted has each column that it needs just once, and none from the other set.
- **Sigmas.** A negative sigma is refused, and so is a correlation beyond ±1.00001. Other sigmas, with a correlation short of that limit, are accepted as metres. They're flat if a sigma is zero or the correlation reaches ±1. Otherwise the correlation is used as it's typed, unless it's within 1e-14 of ±1.
- **The copy.** It's made at most once, after the table is printed. Its lines read back as exactly the table's names and ellipses, in order, and end with `(95%)` just when `--plan` is given. The rules on trying the copy, the exit code and `--no-copy` are as for a single fix.

### Warnings
- A run that exits with 1 or 2 gets no warning. After a warning, the command always goes on to print the ellipse or the table.
- By then, it has given each warning once if its rule calls for it, and no other, whatever `--plan` and `--no-copy` say. The far side is judged on the difference of the longitudes as a float. A file's warnings hold its ignored titles, and the line of its first row on the far side. Putting a warning into words on standard error is only tested.

## What's only tested
- The projection and its derivatives, against the exact projection in reference/exact.py on both sides of the globe, and against differences. That includes the Jacobian per metre, at the poles too, and choosing it for a covariance in metres.
- That the projection accepts any fix within 60 degrees of longitude of the central meridian, or at least 30.2 degrees from the equator. Also that its numbers aren't enormous at a scale of up to 50, with false offsets of up to 1e14 m.
- The orientation and its rounding, the grid position, the axes of a larger ellipse, and turning the matrix and its unit into sigmas and a correlation. The whole command is compared with the exact answers in reference/cases.txt, which reference/cases.py writes, with and without `--plan`.
- That a run with `--plan` has the same grid position, notes, refusals and exit code as one without.
- Deciding that a larger or smaller ellipse is close to flat, and recognising a covariance that's singular as it's typed, but not quite once it's read as floats.
- Reading an entry's sign and digits from its text, and the sigmas and correlation of a covariance that isn't in range, including the limit of ±1.00001.
- That each argument reaches its place, and the easting and northing their labels.
- Splitting a file into rows and cells, counting its lines, and writing out the reports of what's bad. That includes dropping the blanks around a title.
- That ditto marks in one column never lose a point in silence, and the number of commas that makes a cell with a line break bad.
- That each warning reaches standard error as one line, with the right words, and doesn't change the exit code.
- That a good header and a good row are accepted. Generated jobs are compared with a single run for each of their points.
- A correlation whose nearest float is that of ±1.00001, and that a name is only quoted where it has to be.
- That a job of 100,000 points is done in good time. It takes less than a second, and about 50 MB, with or without `--plan`.
- That the copy reaches the clipboard program. The tests use stand-ins for those.

## What's checked at run time
- That the latitude, the longitudes and the scale are within their limits, and that a name isn't empty and has no control character, as they're read.
- That the ellipse's direction is a finite number. If it weren't, the program would panic before it printed anything. Tests with extreme inputs haven't made that happen, and it's proved to be the only way that carrying a covariance to an ellipse could panic.
