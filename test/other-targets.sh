#!/bin/sh
# The other tests run as unoptimized native code, which no user ships. This checks that the builds
# which users do ship give the pinned bits too.
set -e
stet test tests/same_bits.tests --optimized
stet test tests/same_bits.tests --wasm
stet test tests/same_bits.tests --js
