#!/bin/sh
# Runs the example in README.md on the built server, and compares what it prints with what README.md
# says that it does.
set -eu
readme=$(dirname "$0")/../README.md

if ! curl --help all 2>/dev/null | grep -q -e --json; then
  echo "the example needs curl 7.82 or later" >"$SKIP_FILE"
  exit 0
fi

# Prints the code block that has this label.
block() { sed -n "/^\`\`\`$1\$/,/^\`\`\`\$/p" "$readme" | sed '1d;$d'; }
block sh >example.sh
block text >expected
test -s expected

OWNER_NAME=olga OWNER_PASSWORD='a long password' "$PROGRAM" >/dev/null &
server=$!
trap 'kill $server; wait $server' EXIT
curl -sS --retry 30 --retry-delay 1 --retry-connrefused "$URL/healthz" >/dev/null 2>&1

sh -e example.sh >printed
diff expected printed
