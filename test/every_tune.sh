#!/bin/sh
# Checks every tune in the book. A .stet script would be built without optimizing, and take three
# times as long, so this builds it first.
set -eu

folder=$(mktemp -d)
trap 'rm -rf "$folder"' EXIT
stet build published/check.stet -o "$folder/every_tune"
nice "$folder/every_tune"
