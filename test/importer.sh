#!/bin/sh
# Between them, these two programs need most of the package's proofs. The other checks take minutes.
exec slow/importers.py frame read_back
