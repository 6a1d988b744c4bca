#!/bin/sh
# test/busy.py with an edit that outlasts every wait. With so few open files, the server library
# runs out of slots too, and has requests wait for those. It needs what crowded.sh does.
set -e
ulimit -n 2048
exec "$(dirname "$0")/../test/busy.py" long
