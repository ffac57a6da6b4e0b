#!/bin/sh
# Lays out the built server's tables on A4 in Chromium, and reads them back.
cd "$(dirname "$0")" || exit
exec node helpers/tables.mjs "$PROGRAM"
