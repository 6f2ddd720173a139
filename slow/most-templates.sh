#!/bin/sh
# Uses 500 of the widest templates in one pipeline. This takes a few minutes.
# Like the scripts in test/, it needs PROGRAM, PORT, URL and an empty database in DATABASE_URL.
set -e
exec "$(dirname "$0")/../test/wide_templates.py" 500
