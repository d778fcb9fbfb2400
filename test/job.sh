#!/bin/sh
# Runs a job of 100,000 points through the built program, $PROGRAM, in an empty folder.
set -eu
. "$(dirname "$0")/clipboard_stand_ins.sh"
export LC_ALL=C

# Runs the job in the file that follows the expected exit code, with any flag after that.
expect_exit() {
  code=0
  "$PROGRAM" --points "$2" ${3-} --central-meridian 3 --scale 0.9996 --false-easting 500000 \
    > out 2> err || code=$?
  if [ "$code" != "$1" ]; then
    echo "$2: expected exit code $1, but got $code: $(head -3 err)"
    exit 1
  fi
}

awk 'BEGIN {
  print "name,latitude,longitude,sigma_north,sigma_east,correlation"
  for (i = 1; i < 100000; i++) printf "P%d,%.4f,%.2f,0.0%d,0.02,0.3\n", i, i / 1250, i % 600 / 100, i
  print "P100000,52,5,0.03,0.04,-0.6"
}' > job.csv
sed 's/,0\.02,0\.3$/,-0.02,0.3/' job.csv > bad.csv

started=$(date +%s)
expect_exit 0 job.csv
cut -d, -f1 job.csv > names
cut -d, -f1 out | cmp - names
[ "$(tail -1 out)" = P100000,637294.3659,5762926.8129,0.0453,0.0212,120.46, ]
awk -F, 'NR > 1 {
  printf "%s%s: semi-major %s m, semi-minor %s m, orientation %s deg", between, $1, $4, $5, $6
  between = "\n"
}' out > annotations
cmp annotations clipboard

# A plan has the same names, positions and notes. The other table's axes are within 0.05 mm of the
# exact ones, which is 0.123 mm at 95%.
mv out one-sigma
rm clipboard
expect_exit 0 job.csv --plan
[ "$(tail -1 out)" = P100000,637294.3659,5762926.8129,111,52,120, ]
paste -d, one-sigma out | awk -F, '
  function is_far(metres, mm) { return (metres * 2447.7468 - mm) ^ 2 > 0.623 ^ 2 }
  NR > 1 && ($1 != $8 || $2 != $9 || $3 != $10 || $7 != $14 || is_far($4, $11) || is_far($5, $12)) {
    print "the tables disagree: " $0
    exit 1
  }'
awk -F, 'NR > 1 {
  printf "%s%s: semi-major %s mm, semi-minor %s mm, ", between, $1, $4, $5
  printf "orientation %s deg (95%%)", $6
  between = "\n"
}' out > annotations
cmp annotations clipboard

# Half of this job is on the far side, and it gets one warning for that.
awk -F, -v OFS=, 'NR > 50001 { $2 = 52; $3 = -175 } { print }' job.csv > far.csv
expect_exit 0 far.csv --no-copy
cut -d, -f1 out | cmp - names
[ "$(wc -l < err)" -eq 1 ]
grep -q '^error-ellipse: warning: line 50002: .*far side' err

# However many titles are ignored, one line lists them all.
awk 'BEGIN {
  for (i = 1; i <= 100000; i++) printf "c%d,", i
  print "name,latitude,longitude,sigma_north,sigma_east"
  for (i = 1; i <= 100000; i++) printf ","
  print "A,52,5,0.03,0.04"
}' > wide.csv
expect_exit 0 wide.csv --no-copy
[ "$(wc -l < err)" -eq 1 ]
[ "$(tr , '\n' < err | grep -c '"c[0-9]*"$')" -eq 100000 ]

# A warning that can't be written changes neither the table nor the exit code.
if [ -c /dev/full ]; then
  mv out wide-table
  ln -sf /dev/full err
  expect_exit 0 wide.csv --no-copy
  rm err
  cmp out wide-table
fi

# All but the last of these rows are bad, and none of their reports is dropped.
cat bad.csv | expect_exit 1 -
[ ! -s out ]
awk 'BEGIN { for (i = 2; i <= 100000; i++) print "error-ellipse: line " i ": a sigma is negative" }' \
  | cmp - err
[ $(($(date +%s) - started)) -lt 60 ]

for unreadable in missing.csv stand-ins; do
  expect_exit 1 $unreadable
  grep -qF "the file can't be read" err
done

# A Mac has no /dev/full.
if [ -c /dev/full ]; then
  ln -sf /dev/full out
  expect_exit 3 job.csv
fi

# None of the runs that failed copied anything.
cmp annotations clipboard
