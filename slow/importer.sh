#!/bin/sh
# Runs the importer's check for all its types of node, which can take two minutes.
exec test/importer.sh --all-types
