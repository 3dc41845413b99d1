#!/bin/sh
# Runs test/optimized/tiny_time.stet from an optimized build, since its times mean little in any
# other. It's in a subfolder so that it isn't also run as a script.
set -e
folder=$(mktemp -d)
trap 'rm -r "$folder"' EXIT
stet build test/optimized/tiny_time.stet -o "$folder/tiny"
"$folder/tiny"
