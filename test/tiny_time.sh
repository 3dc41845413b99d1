#!/bin/sh
# Runs bench/tiny.stet from an optimized build, since its times mean little in any other.
set -e
folder=$(mktemp -d)
trap 'rm -r "$folder"' EXIT
stet build bench/tiny.stet -o "$folder/tiny"
"$folder/tiny"
