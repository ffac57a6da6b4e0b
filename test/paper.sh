#!/bin/sh
# Prints the built server's screens from Chromium.
cd "$(dirname "$0")" || exit
exec node helpers/paper.mjs "$PROGRAM"
