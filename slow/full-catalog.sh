#!/bin/sh
# Extracts a template from 500 full pipelines, and dissolves it in 1,000. This takes a few minutes.
# README.md says how to run it.
set -e
exec "$(dirname "$0")/../test/largest.py" 1000
