#!/bin/sh
# slow/run SCRIPT: runs a script on tmp/main with an empty database, as `stet test --scripts` would.
set -eu
DATA=$(mktemp -d)
trap 'rm -rf "$DATA"' EXIT
PORT=${PORT:-8391}
export DATA PORT PROGRAM="${PROGRAM:-tmp/main}" URL="http://127.0.0.1:$PORT"
env -u DATABASE_URL kit/bin/with-database "$1"
