#!/bin/sh
# Builds the library for Python, runs it on large schemas, and checks its examples with the
# jsonschema package.
set -e

rm -rf dist/python dist/site-packages
stet build --lib python boundary.stet -o dist/python
python3 -m zipfile -e dist/python/*.whl dist/site-packages
PYTHONPATH=dist/site-packages python3 -B -m unittest discover -s hosts/python

if ! python3 -c 'import jsonschema' 2>/dev/null; then
  echo "the large schemas passed, but Python's jsonschema isn't installed to compare with" > "$SKIP_FILE"
fi
