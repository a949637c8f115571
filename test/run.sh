#!/bin/sh
# Runs the built program on its bundled example.
set -eu

"$PROGRAM" > story
grep -q 'is woken early' story
grep -q 'all reach the sun' story

"$PROGRAM" --help | grep -q 'Each line of DEN is a snake'
