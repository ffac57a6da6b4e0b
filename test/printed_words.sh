#!/bin/sh
# Checks that words are whole on A4, on every screen of hearings that are drawn at random.
cd "$(dirname "$0")" || exit
exec node helpers/printed_words.mjs "$PROGRAM"
