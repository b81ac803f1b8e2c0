#!/bin/sh
# Builds the package for Python, and runs the example there.
set -e

rm -rf tmp/python
stet build --lib python discontinuity.stet -o tmp/python
python3 -m zipfile -e tmp/python/*.whl tmp/python/site-packages
PYTHONPATH=tmp/python/site-packages python3 -B hosts/python/example.py
