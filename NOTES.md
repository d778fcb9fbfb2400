# Notes

## Open questions
- **Which ellipsoid?** SPEC.md names none. The program uses WGS 84, with the projection's origin on the equator, as UTM does. Another ellipsoid would change the axes by about one part in 10,000, and the grid position by up to hundreds of metres.
- **What unit is the covariance in?** Square degrees, like the fix, unless `--unit` says otherwise.
- **At what confidence?** The ellipse is the standard one, of one sigma.
- **What about a correlation beyond 1 or -1?** Both variances may be positive, but the variance along some other direction is then negative, so it's refused. Up to 1.00001 it counts as flat, since that's what rounding a flat covariance to six digits can do.
- **Is "close to flat" judged on the grid, or on the covariance as it's typed?** On the grid, so the note describes the ellipse that's drawn. Within about 0.2 degrees of a pole, equal variances therefore get the note, and very unequal ones may not.
- **Should the off-diagonal entries be allowed to differ by rounding?** They aren't, since SPEC.md refuses what isn't symmetric. Software that works them out separately can give two that differ in the last digit.
- **Should a fix on the far side of the globe be refused?** It's projected like any other. A fix that far from the central meridian is more likely a mistyped one, and only its grid position shows that.
- **Should an ellipse that prints as a circle keep its orientation?** It's given as 0, even where the axes only print the same because both are under about 0.2 mm.

## Rules that must always hold
1. The ellipse is my covariance as it lies on the grid, stretched and turned as the projection is at my fix.
2. The semi-major axis is never smaller than the semi-minor axis, and neither is negative.
3. The orientation is at least 0 and less than 180 degrees, as it's printed.
4. A singular covariance gives a minor axis of zero, and never a NaN. If it's flat or close to flat, I'm told, and I still get an ellipse.
5. A covariance that isn't symmetric, or that has a negative variance, is refused. No ellipse is then printed, and nothing is copied.
6. What I paste reads back as exactly the values that were printed.

## Other rules
- Lengths are rounded to 0.1 mm, and the orientation to 0.01 degrees. One that would round to 180.00 is 0.00.
- If the two axes print the same, the orientation is 0.
- Close to flat means that the ellipse's variance across is less than 0.00001 of its variance along, on the grid. That's an axis ratio of about 1 to 316. Its minor axis is still reported. An ellipse whose minor axis is under 1e-150 m counts too, whatever its shape.
- The covariance's signs and symmetry are judged exactly as it's typed. So the two off-diagonal entries have to be the same number to the last digit, and a variance of zero needs them to be zero.
- The rest is worked out in 64-bit floats. A correlation within about 1e-15 of 1 or -1 is singular. An entry beyond about 1.8e308 is a mistake, and an exponent below -2^56 is read as that.
- A fix more than 60 degrees of arc from the central meridian, or from its continuation over the poles, is refused, since the projection's series loses its accuracy there. The arc is measured on the conformal sphere, so that only happens within 30.2 degrees of the equator.
- More than 90 degrees of longitude from the central meridian, the grid goes on over the nearer pole, so northings reach about 20,000 km either way. A fix on the equator there counts as northern.
- The poles are accepted. Longitude moves nothing there, so the ellipse is a line.
- A longitude may be from -360 to 360, and the scale has to be above 0.
- An axis or a grid coordinate beyond about 9e14 m is refused as too large.
- An option that's given twice is a mistake.
