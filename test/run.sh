#!/bin/sh
# Runs the built program, $PROGRAM, in an empty folder.
set -eu

"$PROGRAM" 48.8582 2.2945 --covariance 4e-14 1e-14 1e-14 9e-14 \
  --central-meridian 3 --scale 0.9996 --false-easting 500000 > out
grep -qF 'easting 448251.7952 m, northing 5411932.6777 m' out
grep -qxF 'semi-major 0.0239 m, semi-minor 0.0202 m, orientation 43.77 deg' out
