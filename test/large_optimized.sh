#!/bin/sh
# Runs large.stet as an app would ship it. `stet test` runs it unoptimized, and extra/fuzzy's costs
# differ between the two.
set -e
folder=$(mktemp -d)
trap 'rm -rf "$folder"' EXIT
stet build test/large.stet -o "$folder/large"
"$folder/large"
