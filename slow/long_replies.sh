#!/bin/sh
# Corrects a full box's sealing so often that each report is some 30 MB long.
exec python3 "$(dirname "$0")/../test/large_court.py" 1000 400
