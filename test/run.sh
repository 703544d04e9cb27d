#!/bin/sh
# Tests the output and exit codes of the built program, $PROGRAM. It runs in an empty folder.
set -eu

echo '{"offices": [{"name": "solo", "comments": ["Hello"]}]}' > city.json
"$PROGRAM" city.json > out
diff - out <<'END'
1 office, 0 colluders, 1 round

Closing list of solo
  solo: 1 comment
    "Hello"

Network: 0 packets, 0 retries, 0 duplicates
END

code=0
"$PROGRAM" missing.json 2> err || code=$?
test "$code" = 2
grep -q 'no such file or folder' err

# Lists that couldn't be written mustn't look like a success.
if [ -w /dev/full ]; then
  code=0
  "$PROGRAM" city.json > /dev/full 2> err || code=$?
  test "$code" = 3
fi

# A reader that stops early ends the program quietly. The list is too long to fit in the pipe.
printf '{"offices": [{"name": "solo", "comments": ["%02000000d"]}]}' 0 > long.json
{ "$PROGRAM" long.json 2> err || echo $? > code; } | head -n 1 > out
test "$(cat code)" = 141
test ! -s err
