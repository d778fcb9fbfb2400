# Notes

## Open questions
- **Should ditto marks be caught in a row that's also short of cells?** Under `name,latitude,longitude,sigma_north,sigma_east,remark,code`, the rows `A,52,5,1,1,"` and `B,52,5,1,1,",x` read as one good row, whose remark has a line break and five commas. B is lost, against rule 13. But the limit there is six commas, and other line breaks have to be treated as before, so it's accepted. Rule 13 is kept wherever the rows are typed with all their cells.

## Rules that must always hold
1. The ellipse is my covariance as it lies on the grid, stretched and turned as the projection is at my fix.
2. The semi-major axis is never smaller than the semi-minor axis, and neither is negative.
3. The orientation is at least 0 and less than 180 degrees, as it's printed.
4. A singular covariance gives a minor axis of zero, and never a NaN. If it's flat or close to flat, I'm told, and I still get an ellipse.
5. A covariance that isn't symmetric, or that has a negative variance, is refused. No ellipse is then printed, and nothing is copied.
6. What I paste reads back as exactly the values that were printed, and says that it's at 95% just when it is. For a file, that's the table's names and ellipses.
7. Each row of the table is what that point gets on its own, under its own name. No point is lost, added or moved.
8. If any row of the file is bad, nothing is printed on standard output and nothing is copied.
9. With `--plan`, each axis of up to 100 km is the 95% ellipse's, to within half a millimetre.
10. `--plan` doesn't change the grid position, the notes on flatness, what's refused or the exit codes.
11. A warning changes nothing on standard output, in the copy or in the exit code.
12. I get each warning just when its rule says, with or without `--plan` and `--no-copy`.
13. Ditto marks in one column never lose me a point in silence.

## Other rules
- The ellipsoid is WGS 84, with the projection's origin on the equator, as in UTM.
- The covariance is in square degrees, unless `--unit` says otherwise. In metres, it's on the ellipsoid, along true north and then true east.
- The ellipse is the standard one, of one sigma. With `--plan` it's at 95%, so both axes are multiplied by the square root of -2 ln 0.05.
- A correlation beyond 1.00001 or -1.00001 is refused. From 1 or -1 up to and including that it counts as flat, since that's what rounding a flat covariance to six digits can do. A matrix that's beyond it by less than 1e-12 may go either way.
- Lengths are rounded to 0.1 mm, and the orientation to 0.01 degrees. With `--plan`, the axes are rounded to whole millimetres and the orientation to whole degrees, once, from the unrounded ellipse. An exact half may go either way. An orientation that would round to 180 is 0.
- If the two axes print the same, the orientation is 0, even where that's only because both are under about 0.2 mm. With `--plan`, that's judged on its whole millimetres alone.
- Close to flat means that the ellipse's variance across is less than 0.00001 of its variance along, on the grid. That's an axis ratio of about 1 to 316. Its minor axis is still reported, and one that merely rounds to zero isn't called flat. An ellipse whose minor axis is under 1e-150 m counts too, whatever its shape.
- Since that's judged on the grid, equal variances in an angular unit get the note within about 0.2 degrees of a pole, and very unequal ones may not.
- The covariance's signs and symmetry are judged exactly as it's typed. So the two off-diagonal entries have to be the same number to the last digit, and a variance of zero needs them to be zero. In a file, a sigma's sign and a correlation's limit are judged as they're typed too.
- The rest is worked out in 64-bit floats. A correlation within about 1e-15 of 1 or -1 is singular. An entry beyond about 1.8e308 is a mistake, and an exponent below -2^56 is read as that.
- A fix more than 60 degrees of arc from the central meridian, or from its continuation over the poles, is refused, since the projection's series loses its accuracy there. The arc is measured on the conformal sphere, so that only happens within 30.2 degrees of the equator.
- A fix on the far side of the globe is projected like any other, and gets a warning, even at a pole. At exactly 90 degrees, the warning may go either way. More than 90 degrees of longitude from the central meridian, the grid goes on over the nearer pole, so northings reach about 20,000 km either way. A fix on the equator there counts as northern.
- The poles are accepted. Longitude moves nothing there, so in an angular unit the ellipse is a line. In metres it keeps its width, with north and east as they are just short of the pole on the given longitude.
- A longitude may be from -360 to 360, and the scale has to be above 0.
- A huge ellipse is printed with no warning, with `--plan` too. The owner has settled that.
- An axis or a grid coordinate beyond about 9e14 m is refused as too large. That's the axis of one sigma, with `--plan` too.
- Warnings come before the ellipse or the table, so a run whose output is lost or whose copy fails still gets them.
- An option with a value that's given twice is a mistake. A flag may be repeated.

### In a file of points
- A file with semicolons or tabs between its cells is refused.
- A name stays as it's typed, even one such as `=A1` that a spreadsheet would run as a formula. So it's the `(95%)` at the end of a copied line that says it's at 95%, and not one in its name.
- The header is the first row that isn't empty. In it and above it, any tab, no-break space or byte order mark counts as a space, so it's ignored outside a title's quotes too. A column that's ignored may be repeated, or have no name.
- The warning on the correlation lists the titles in the file's order and letter case, in quotes. A control character in one is escaped, and one of more than 1,000 bytes is cut short.
- `correlation` belongs to the sigmas' set, so it can't go with a covariance. Where that column is there, an empty cell in it is bad. A sigma of zero goes with any correlation that's within the limit.
- Spaces around a value are ignored both inside and outside its quotes. Below the header, a tab or a no-break space is part of the value, but for a tab outside its quotes.
- A control character is one from U+0000 to U+001F, or from U+007F to U+009F.
- A line ends with LF or CR LF. A CR by itself, outside quotes, makes its row bad.
- The last line needs no line end. The owner has settled that.
- A quote in a cell that isn't quoted is broken quoting. The reading ends at broken quoting, after the bad rows above it have been reported. It goes on past a row that isn't UTF-8.
- The reading may go on past broken quoting in a row that's reported for something else, such as a CR by itself. The owner has settled that.
- The rule on a cell with a line break and a whole row's commas covers the header too, and a CR by itself counts as a line break in any such cell. It's checked before any other rule on the row's cells, so a header that breaks it is reported for that alone.
- A bad row is reported once, with the first fault that's found in it. If the header is at fault, all its faults are reported, and the rows aren't looked at.
