#!/bin/sh
set -eu
# Runs README.md's examples from top to bottom. A `text` block is the end of what the `sh` block
# before it prints.

puja() { "$PROGRAM" "$@"; }

awk '
  /^```sh$/ { file = sprintf("%02d.sh", ++example); next }
  /^```text$/ { file = sprintf("%02d.shown", example); next }
  /^```/ { file = "" }
  file { print > file }
' "$(dirname "$0")/../README.md"

for example in ./*.sh; do
  . "$example" > "${example%.sh}.printed"
done

for shown in ./*.shown; do
  tail -n "$(grep -c '' "$shown")" "${shown%.shown}.printed" | diff "$shown" -
done
