#!/bin/sh
# Runs the large audit again, with days on which we're closed.
exec python3 "$(dirname "$0")/large.py" --closed
