#!/bin/sh
# Uses 500 of the widest templates in one pipeline. This takes a few minutes.
# README.md says how to run it.
set -e
exec "$(dirname "$0")/../test/wide_templates.py" 500
