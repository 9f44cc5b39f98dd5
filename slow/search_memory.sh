#!/bin/sh
# Holds ten times the gate's runs to the same peak memory. Run it from the package's top.
set -eu

stet build test/search_memory.stet -o tmp/search_memory
tmp/search_memory 10000
