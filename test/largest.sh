#!/bin/sh
# Puts the largest hearing that's allowed through the built server.
cd "$(dirname "$0")" || exit
exec node helpers/largest.mjs "$PROGRAM"
