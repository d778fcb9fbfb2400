# Reviews

## 2027-01-07, at 5ea1c6c
No bug found.

### What was tried
All of it was on the built program.
- 4,000 random points, with and without `--plan`, against a separate calculation to 40 digits. They covered every unit, sigmas, both sides of the globe, fixes near the poles, and flat and nearly flat covariances. Every axis, orientation and note was right, and every position was within 0.08 mm.
- 9,801 singular covariances were all called flat. So, or close to flat, were 100,000 that had been rounded to six digits.
- The poles, the limit of 60 degrees, orientations next to 180, zero, tiny and huge entries, odd ways to write a number, and mistakes in the options.
- 1,500 files from another CSV writer, with quotes, line breaks in cells, empty rows and bad rows. Every name and line number was right. Also other encodings and line ends, a repeated header, and the table piped back in, which is refused.
- A file reached through a link, a named pipe or a slow standard input, odd file names, and closed input and output.
- A million points (2 s), 300,000 bad rows, 500,000 columns and a name of 20 MB.
- Stand-ins for a clipboard program that's missing, fails, hangs or stays in the background. Each failure gave exit code 4.

### For the owner to decide
These keep to README.md and NOTES.md, but each of the first four can give a surveyor a wrong or missing ellipse, with exit code 0 and no warning. They're run with `--central-meridian 3 --scale 0.9996`, unless they say otherwise.

1. **Should a misnamed correlation column get a warning?** With the header `name,latitude,longitude,sigma_north,sigma_east,corr`, the row `A,52,5,0.03,0.04,0.9` gets 98 mm, 73 mm and 88 degrees with `--plan`. The column is ignored, so the correlation is 0. Under `correlation`, it gets 120 mm, 26 mm and 52 degrees. A no-break space or a tab after `correlation` hides the column too.
2. **Should a fix on the far side of the globe be refused, or get a note?** A lost minus sign can put one there. `40.7 -74 --covariance 0.0004 0 0 0.0001 --unit metres` gets 0.0217 m, 0.0109 m and 158.59 degrees with `--central-meridian 75`. With -75, it gets 0.0200 m, 0.0100 m and 179.35 degrees. The northing of 15,000 km gives it away, but that isn't copied.
3. **Should a cell that swallows whole rows get a warning?** In a file that's typed by hand, ditto marks do that. This one is valid CSV, with one row and a remark of two lines, so B is missing from the table and the copy. A spreadsheet would have quoted the marks.

       name,latitude,longitude,sigma_north,sigma_east,remark
       A,52,5,.03,.04,"
       B,52,5,.03,.04,"

4. **Should a last line with no line end get a warning?** A file that's cut inside its last number is accepted. `A,52,5,0.03,0.04`, cut to `A,52,5,0.03,0.0`, gets a flat ellipse of 0.0300 m, in place of 0.0400 m by 0.0300 m. The given cases need such a line to be accepted.

Two more limits were tried, and are unlikely to hurt anyone:
- A matrix whose correlation is exactly 1.00001 may fall on either side of the limit. Of 9,801, 472 were refused, such as `0.000001 0.00001700017 0.00001700017 0.000289`. The same errors as sigmas are accepted.
- On the open question in NOTES.md: at three fixes, a plan's semi-major axis was right to the millimetre for a sigma of 1,000 km. For 10,000 km it was up to 2 mm out.

## 2027-01-07, a second review, at 6652f7c
No bug found. The code is the same as in the review above, so this one looked elsewhere.

### What was tried
All of it was on the built program.
- 12,000 single fixes, against the projection in reference/exact.py and a separate calculation of the ellipse. They were on the limit of 60 degrees, next to the poles and across the 180th meridian, with variances down to 1e-800 and scales from 1e-100 to 1e100. Every axis, orientation, note and refusal was right.
- 12,000 mixes of extreme values, each with and without `--plan`. None gave a panic or a NaN, and the flag changed no position, note, refusal or exit code.
- 20,000 damaged or cut files, against a reader written from NOTES.md. The same files were accepted, with the same names, and no bad row was missed.
- Numbers of 5 million digits, a cell of 2 million lines, and a quote left open above a million rows. Each took under a second.
- A terminal as the input, a paused terminal, and slow or non-blocking pipes. None lost a row or a report. A limit on the output's size gave exit code 3, and no copy.
- SIGINT, SIGTERM and SIGHUP while it reads, works, prints and copies. None gave exit code 0 or a part of a copy.
- Which clipboard program is started under X11 and Wayland, and with what arguments. A copy of 7 MB reached a slow stand-in and a noisy one whole. There was no real clipboard to try.
- Options in other orders, and `--points` with `/dev/stdin`, a path that goes through a link and `..`, or a file name that isn't UTF-8.

### For the owner to decide
These keep to README.md and NOTES.md, but each gives an ellipse of the wrong size, with exit code 0 and no warning. They're run with `--central-meridian 3 --scale 0.9996 --plan`.

1. **Should a file of sigmas get a warning when `--unit` is an angle?** Sigmas are always in metres, so the option is ignored. With `--unit arcseconds`, the row `A,52,5,0.001,0.002` gets 5 mm by 2 mm, which looks believable. The same errors as a covariance in square arcseconds get 93 mm by 76 mm. A given case needs such a run to be accepted.
2. **Should an ellipse that's kilometres long get a note?** Forgetting `--unit metres` makes one. `52 5 --covariance 0.0004 0 0 0.0009` gets 5446168 mm by 5042342 mm, in place of 73 mm by 49 mm.

Three smaller things:
- A second byte order mark at the start of a file hides the first column. If that's `correlation`, it's taken as 0, as in the first question of the review above.
- If `wl-copy` fails, a working `xclip` isn't tried. The exit code is 4, but the message suggests that a desktop or a program is missing.
- NOTES.md says that the reading ends at broken quoting. It goes on if the row is reported for a lone CR or for not being UTF-8, so the lines after it may get reports too. The file is refused either way.
