#!/bin/sh
# Runs five years of a busy household through the built server.
exec python3 -B "$(dirname "$0")/support/five_years.py" "$PROGRAM"
