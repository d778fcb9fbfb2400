# Notes

## Rules that must always hold
1. The ellipse is my covariance as it lies on the grid, stretched and turned as the projection is at my fix.
2. The semi-major axis is never smaller than the semi-minor axis, and neither is negative.
3. The orientation is at least 0 and less than 180 degrees, as it's printed.
4. A singular covariance gives a minor axis of zero, and never a NaN. If it's flat or close to flat, I'm told, and I still get an ellipse.
5. A covariance that isn't symmetric, or that has a negative variance, is refused. So is a file with any bad row.
6. What I paste reads back as exactly the values that were printed, and says that it's at 95% just when it is. For a file, that's the table's names and ellipses.
7. Each row of the table is what that point gets on its own, under its own name. No point is lost, added or moved.
8. A run that's refused prints nothing on standard output, and copies nothing.
9. With `--plan`, each axis of up to 100 km is the 95% ellipse's, to within half a millimetre.
10. `--plan` doesn't change the grid position, the notes on flatness, what's refused or the exit codes.
11. A warning changes nothing on standard output, in the copy or in the exit code.
12. I get each warning just when its rule says, with or without `--plan` and `--no-copy`.
13. In rows that are typed with all their cells, ditto marks in one column never lose me a point in silence.

## Other rules
These are the ones that neither SPEC.md nor README.md gives.

### The command line
- A longitude may be from -360 to 360, and the scale has to be above 0.
- An option with a value that's given twice is a mistake. A flag may be repeated.

### The covariance
- Signs and symmetry are judged exactly as they're typed, and so is the limit on a file's `correlation`. So the two off-diagonal entries have to be the same number to the last digit, and a variance of zero needs them to be zero.
- The rest is worked out in 64-bit floats. An entry beyond about 1.8e308 is a mistake, and an exponent below -2^56 is read as that.
- A correlation is flat from about 1e-15 short of ±1 up to and including ±1.00001, since that's what rounding a flat covariance to six digits can do. Beyond that it's refused, though a matrix that's beyond it by less than 1e-12 may go either way.

### The projection
- Its origin is on the equator, as in UTM.
- A fix more than 60 degrees of arc from the central meridian, or from its continuation over the poles, is refused, since the projection's series loses its accuracy there. The arc is measured on the conformal sphere, so that only happens within 30.2 degrees of the equator.
- On the far side of the globe, the grid goes on over the nearer pole, so northings reach about 20,000 km either way. A fix on the equator there counts as northern.
- The poles are accepted. Longitude moves nothing there, so in an angular unit the ellipse is a line. In metres it keeps its width, with north and east as they are just short of the pole on the given longitude.

### The ellipse
- In rounding, an exact half may go either way. An orientation that would round to 180 is 0.
- If the two axes print the same, the orientation is 0, even where that's only because both are tiny. With `--plan`, that's judged on its whole millimetres alone.
- Close to flat means that the ellipse's variance across is less than 0.00001 of its variance along, which is an axis ratio of about 1 to 316, or that its minor axis is under 1e-150 m. That axis is still reported, and one that merely rounds to zero isn't called flat. The shape is judged on the grid, so equal variances in an angular unit get the note within about 0.2 degrees of a pole, and very unequal ones may not.
- A huge ellipse is printed with no warning, until a grid coordinate or an axis of one sigma is beyond about 9e14 m. Then it's refused as too large.

### Warnings
- They come before the ellipse or the table, so a run whose output is lost or whose copy fails still gets them.
- The one on the far side is given even at a pole. At exactly 90 degrees of longitude, it may go either way.
- The one on the correlation lists the titles in the file's order and letter case, in quotes. A control character in one is escaped, and one of more than 1,000 bytes is cut short.

### A file of points
- A file with semicolons or tabs between its cells is refused.
- A line ends with LF or CR LF. A CR by itself, outside quotes, makes its row bad.
- Spaces around a value are ignored both inside and outside its quotes. In the header, which is the first row that isn't empty, and above it, any tab, no-break space or byte order mark counts as a space. Below it, a tab or a no-break space is part of the value, but for a tab outside its quotes.
- A column that's ignored may be repeated, or have no title.
- `correlation` can't go with a covariance's columns. Where it's there, an empty cell in it is bad. A sigma of zero goes with any correlation that's within the limit.
- A name stays as it's typed, even one such as `=A1` that a spreadsheet would run as a formula. So it's the `(95%)` at the end of a copied line that says it's at 95%, and not one in its name.
- A control character is one from U+0000 to U+001F, or from U+007F to U+009F.
- A bad row is reported once, with the first fault that's found in it. If the header is at fault, all its faults are reported, and the rows aren't looked at.
- The reading ends at broken quoting, such as a quote in a cell that isn't quoted, after the bad rows above it have been reported. It goes on past a row that isn't UTF-8, and may go on past broken quoting in a row that's reported for something else, such as a CR by itself.
- The rule on a cell with a line break and a whole row's commas covers the header too, and a CR by itself counts as a line break in any such cell. It's checked before any other rule on the row's cells, so a header that breaks it is reported for that alone.
