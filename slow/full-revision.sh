#!/bin/sh
# Revises templates in 1,000 of the largest pipelines. This takes a few minutes.
# Like the scripts in test/, it needs PROGRAM, PORT, URL and an empty database in DATABASE_URL.
set -e
exec "$(dirname "$0")/../test/revisions.py" 1000
