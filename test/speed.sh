#!/bin/sh
# A test's clock is simulated, so this times an optimized build instead.
set -eu

stet build tests/built_speed.stet -o tmp/built_speed
tmp/built_speed
