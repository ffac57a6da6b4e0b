#!/bin/sh
# Checks what each cell of one hearing's tables says on A4.
cd "$(dirname "$0")" || exit
exec node helpers/printed_tables.mjs "$PROGRAM"
