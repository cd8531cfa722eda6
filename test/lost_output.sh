#!/bin/sh
# A report that couldn't be written mustn't look like a success.
set -u

if [ ! -w /dev/full ]; then
  echo "there's no /dev/full to write to" > "$SKIP_FILE"
  exit 0
fi

printf 'i = 0\nwhile i < 3:\n i++\n' | "$PROGRAM" > /dev/full 2> errors
[ $? = 3 ] && grep -q '^loopcalc: the output is incomplete' errors
