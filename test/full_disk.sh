#!/bin/sh
# Bills that couldn't be written mustn't look like a success.
if [ ! -c /dev/full ]; then
  echo "there's no /dev/full" > "$SKIP_FILE"
  exit 0
fi

"$PROGRAM" - < "$(dirname "$0")/../examples/march.json" > /dev/full
[ $? -eq 2 ]
