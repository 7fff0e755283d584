#!/bin/sh
# Builds each example in README.md as a separate program. It has to print what README.md shows, and
# take under ten seconds.
set -eu

. test/support/importing_project.sh
enter_importing_project

awk '
  /^```stet$/ { file = ++count ".example"; next }
  /^```text$/ { file = count ".output"; next }
  /^```$/ { file = "" }
  file { print > file }' "$package/README.md"

for example in *.example; do
  cp "$example" src/main.stet
  stet build
  timeout 10 tmp/main > printed
  diff "${example%.example}.output" printed
done
