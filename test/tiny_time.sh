#!/bin/sh
# Runs tests/tiny_time.stet from an optimized build, since its times mean little in any other.
set -e
folder=$(mktemp -d)
trap 'rm -r "$folder"' EXIT
stet build tests/tiny_time.stet -o "$folder/tiny"
"$folder/tiny"
