#!/bin/sh
# Fills one person's private list on the built server.
exec python3 -B "$(dirname "$0")/support/full_list.py" "$PROGRAM"
