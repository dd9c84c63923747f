#!/bin/sh
# Starts $REAL_CHROME for test/play.sh, with a new profile in $TMPDIR, which stet clears afterwards.
#
# Chromium's network process outlives the browser, and writes to the profile as it quits. If that's
# the profile that screenshots.mjs is removing just then, a page that passed fails with ENOTEMPTY.
profile=$(mktemp -d) || exit
for argument; do
  shift
  case $argument in --user-data-dir=*) argument="--user-data-dir=$profile" ;; esac
  set -- "$@" "$argument"
done
exec "$REAL_CHROME" "$@"
