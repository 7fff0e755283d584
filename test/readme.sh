#!/bin/sh
# Follows README.md's commands from an empty folder, and then builds each of its examples. Each has
# to print what README.md shows, and take under ten seconds once it's built.
set -eu

. test/support/importing_project.sh
enter_empty_folder

awk '
  /^```sh$/ { file = ++commands ".sh"; next }
  /^```stet$/ { file = ++count ".example"; next }
  /^```text$/ { file = count ".output"; next }
  /^```$/ { file = "" }
  file { print > file }' "$package/README.md"

ln -s "$package" fusion
mkdir first
cd first
sh -e ../1.sh
cp ../1.example src/main.stet
sh -e ../2.sh > printed
diff ../1.output printed

for example in ../*.example; do
  cp "$example" src/main.stet
  stet build
  timeout 10 tmp/main > printed
  diff "${example%.example}.output" printed
done
