#!/bin/sh
# Runs each example in README.md, and checks that it prints what its comments say. Inside the
# package it's imported as `closest`, which spares this the minute that `stet add` takes.
set -eu
folder=tmp/readme
rm -rf $folder
mkdir -p $folder
trap 'rm -rf $folder' EXIT

awk -v folder=$folder '
  /^```stet/ { file = folder "/example" ++count ".txt"; next }
  /^```/ { file = "" }
  file { print > file }
' README.md

for example in $folder/example*.txt; do
  sed 's|^import local/closest|import closest|' "$example" > $folder/main.stet
  sed -n 's|.*Console.print.* // ||p' "$example" > $folder/expected
  stet run $folder/main.stet > $folder/printed
  diff $folder/expected $folder/printed
done
