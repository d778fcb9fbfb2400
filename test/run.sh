#!/bin/sh
# Runs a single fix through the built program, $PROGRAM, in an empty folder.
set -eu
. "$(dirname "$0")/clipboard_stand_ins.sh"

# Gives a fix in Paris the covariance that follows the expected exit code.
expect_exit() {
  expected_code=$1
  shift
  code=0
  "$PROGRAM" 48.8582 2.2945 --central-meridian 3 --scale 0.9996 --false-easting 500000 \
    --covariance "$@" > out 2> err || code=$?
  if [ "$code" != "$expected_code" ]; then
    echo "$*: expected exit code $expected_code, but got $code: $(cat err)"
    exit 1
  fi
}

annotation='semi-major 0.0239 m, semi-minor 0.0202 m, orientation 43.77 deg'
expect_exit 0 4e-14 1e-14 1e-14 9e-14
grep -qF 'easting 448251.7952 m, northing 5411932.6777 m' out
grep -qxF "$annotation" out
printf %s "$annotation" | cmp - clipboard

# None of these touches the clipboard.
expect_exit 1 4e-14 1e-14 2e-14 9e-14
expect_exit 1 1.7e308 0 0 1.7e308
expect_exit 0 1e-14 0 0 0 --no-copy
printf %s "$annotation" | cmp - clipboard

# Nor does an ellipse that couldn't be printed. A Mac has no /dev/full.
if [ -c /dev/full ]; then
  ln -sf /dev/full out
  expect_exit 3 1e-14 0 0 0
  rm out
  grep -qF 'the output was lost' err
  printf %s "$annotation" | cmp - clipboard
fi

printf '#!/bin/sh\nexit 1\n' | tee stand-ins/* > /dev/null
expect_exit 4 4e-14 1e-14 1e-14 9e-14
grep -qxF "$annotation" out
grep -qF 'nothing was copied' err
