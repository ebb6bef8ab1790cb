#!/bin/sh
# The full class again, after an exercise has been given all the notes that it can hold. That also
# fills the errors that rarity goes by. It takes over a minute. Run it in an empty folder, with the
# built program's path in PROGRAM and a free port in PORT.
set -e
NOTES=500 "$(dirname "$0")/../test/full_class.py"
