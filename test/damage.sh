#!/bin/sh
# Checks what scans of large, damaged memories cost in an optimized build.
set -eu
work=$(mktemp -d)
trap 'rm -rf "$work"' EXIT

stet build bench/damage.stet -o "$work/damage"
status=0
for case in wiped_tagged_union wiped_plain_union lone_guard wide_record wide_anywhere; do
  echo "$case"
  "$work/damage" "$case" || status=1
done

exit $status
