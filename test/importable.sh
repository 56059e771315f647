#!/bin/sh
# Looks for the two things that are known to hand the package's proofs to its users, and so stop
# their releases. slow/importing.sh tries real projects, but takes too long for the gate.
awk '
  FILENAME != "proved.stet" && /^must .*panic/ {
    print FILENAME ":" FNR ": this line belongs in proved.stet"; status = 1
  }
  /^[a-z]/ { is_pub = /^pub / }
  is_pub && /^ +proved require/ {
    print FILENAME ":" FNR ": this function has to be internal"; status = 1
  }
  END { exit status }' *.stet tree/*.stet
