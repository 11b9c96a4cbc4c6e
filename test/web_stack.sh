#!/bin/sh
# A page that imports the package runs it as JavaScript or Wasm, with far less stack than native
# tests have. Each recursion has to reach its limit there too.
set -e
stet test --js tests/depth.tests
stet test --wasm tests/depth.tests
