#!/bin/sh
# Runs bench/speed.stet's comparisons on an optimized build, which is what src/method.stet's costs
# are tuned for. A .stet script here isn't optimized. That slows the strips far more than it slows
# turning, so a good choice of method can look twice as slow as the other.
set -eu

stet build bench/speed.stet -o tmp/speed
tmp/speed
