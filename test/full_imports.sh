#!/bin/sh
# Imports as many rows as anyone may on the built server, and acts on them 200 at a time.
exec python3 -B "$(dirname "$0")/support/full_imports.py" "$PROGRAM"
