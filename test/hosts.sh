#!/bin/sh
# Builds the library for Python, and checks its examples with the jsonschema package.
set -e

if ! python3 -c 'import jsonschema' 2>/dev/null; then
  echo "Python's jsonschema package isn't installed" > "$SKIP_FILE"
  exit 0
fi

rm -rf dist/python dist/site-packages
stet build --lib python boundary.stet -o dist/python
python3 -m zipfile -e dist/python/*.whl dist/site-packages
PYTHONPATH=dist/site-packages python3 -B -m unittest discover -s hosts/python
