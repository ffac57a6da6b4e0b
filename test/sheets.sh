#!/bin/sh
# Draws hearings, and lays out all their screens on A4 in Chromium.
cd "$(dirname "$0")" || exit
exec node helpers/sheets.mjs "$PROGRAM"
