# The scripts here source this, so that the real clipboard isn't touched. It puts stand-ins for the
# clipboard programs in stand-ins/, and they add all that's copied to the file `clipboard`.
mkdir stand-ins
for name in pbcopy wl-copy xclip xsel; do
  printf '#!/bin/sh\ncat >> "%s/clipboard"\n' "$PWD" > "stand-ins/$name"
  chmod +x "stand-ins/$name"
done
export PATH="$PWD/stand-ins:$PATH" DISPLAY=:0
