#!/bin/sh
# test/largest.py with as many of the largest worlds as may share a room. It takes over a minute,
# and needs PROGRAM, PORT, URL and an empty database in DATABASE_URL.
set -e
exec "$(dirname "$0")/../test/largest.py" 500
