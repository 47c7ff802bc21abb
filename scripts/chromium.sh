#!/bin/sh
# Starts $REAL_CHROME for test/play.sh, with a fresh profile in tmp/ in place of the given one.
# The screenshot script kills Chromium and deletes the given profile at once. But Chromium's network
# process lives long enough to save one more file, so on a busy machine that failed with ENOTEMPTY.
profile="$(cd "$(dirname "$0")/.." && pwd)/tmp/play-profile"
rm -rf "$profile"
for argument; do
    shift
    case $argument in --user-data-dir=*) argument=--user-data-dir=$profile ;; esac
    set -- "$@" "$argument"
done
exec "$REAL_CHROME" "$@"
