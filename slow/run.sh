#!/bin/sh
# Runs the script that's too slow for the gate, from the project's top.
set -e
stet build
DATA=$(mktemp -d)
trap 'rm -rf "$DATA"' EXIT
PORT=${PORT:-8391}
export DATA PORT PROGRAM="$PWD/tmp/main" URL="http://127.0.0.1:$PORT"
stet run slow/longest_history.stet
echo "slow/longest_history.stet passed."
