#!/bin/sh
# Runs test/large.sh with as many glyphs as a font can hold. Set PROGRAM to the built program's
# absolute path.
set -eu
project=$(cd "$(dirname "$0")/.." && pwd)
folder=$(mktemp -d)
trap 'rm -r "$folder"' EXIT
cd "$folder"
GLYPHS=65535 sh "$project/test/large.sh"
