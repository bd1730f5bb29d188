#!/bin/sh
# Bills that couldn't be written mustn't look like a success, nor a lost warning like a failure.
if [ ! -c /dev/full ]; then
  echo "there's no /dev/full" > "$SKIP_FILE"
  exit 0
fi

example="$(dirname "$0")/../examples/march.json"
"$PROGRAM" - < "$example" > /dev/full
[ $? -eq 2 ] || exit 1

# The last fan run now goes on after the last stay.
sed 's/04T14:00/04T16:00/' "$example" | "$PROGRAM" - > /dev/null 2> /dev/full
