#!/bin/sh
# Reuses each container for years.
exec python3 "$(dirname "$0")/../test/reused_containers.py" 6000 24000 70000
