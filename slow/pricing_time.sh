#!/bin/sh
# Checks that an optimized build prices 200 panels within half a second, and 2,000 within two.
set -e
cd "$(dirname "$0")/.."
stet build
PORT=${PORT:-8099}
PROGRAM=tmp/main PORT=$PORT URL=http://127.0.0.1:$PORT python3 test/largest_job.py --timed
