#!/bin/sh
# Extracts a template from 500 full pipelines, and dissolves it in 1,000. This takes a few minutes.
# Like the scripts in test/, it needs PROGRAM, PORT, URL and an empty database in DATABASE_URL.
set -e
exec "$(dirname "$0")/../test/largest.py" 1000
