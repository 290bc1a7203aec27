#!/bin/sh
# A table that couldn't be written must not look like a success.
if [ ! -w /dev/full ]; then
  echo "there's no /dev/full" > "$SKIP_FILE"
  exit 0
fi

printf 'reading,lowest,highest\n0,0,0\n' | "$PROGRAM" -n 1 -r down > /dev/full 2> message
[ $? -eq 3 ] && grep -q '^caltable: the output is incomplete' message
