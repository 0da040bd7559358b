#!/bin/sh
# Runs the benchmark, which fails if a search is too slow or too large. As a .stet script here it
# would get a development build, and its limits are for an optimized one.
set -eu

work=$(mktemp -d)
trap 'rm -rf "$work"' EXIT

stet build bench/main.stet -o "$work/speed"
"$work/speed"
