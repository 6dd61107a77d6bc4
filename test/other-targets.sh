#!/bin/sh
# The other tests run as unoptimized native code, which no user ships. This checks that the builds
# which users do ship give the pinned bits too. JavaScript is unsupported, since it allocates, but
# its bits still have to agree.
set -e
stet test tests/same_bits.tests --optimized
stet test tests/same_bits.tests --wasm
stet test tests/same_bits.tests --js
