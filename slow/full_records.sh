#!/bin/sh
# Fills a household's week, and then its records, on the built server. It takes over a minute.
#     stet build && PROGRAM=tmp/main slow/full_records.sh
exec python3 -B "$(dirname "$0")/../test/support/full_records.py" "$PROGRAM"
