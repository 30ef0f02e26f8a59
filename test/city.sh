#!/bin/sh
# A city of 16,900 stops, with a trip on each line every 20 minutes.
exec "$(dirname "$0")/large.py" 130 20
