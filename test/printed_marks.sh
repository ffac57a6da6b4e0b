#!/bin/sh
# Checks that the marks on days, charts and keys are printed without background graphics.
cd "$(dirname "$0")" || exit
exec node helpers/printed_marks.mjs "$PROGRAM"
