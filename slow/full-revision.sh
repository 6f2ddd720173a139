#!/bin/sh
# Revises templates in 1,000 of the largest pipelines. This takes a few minutes.
# README.md says how to run it.
set -e
exec "$(dirname "$0")/../test/revisions.py" 1000
