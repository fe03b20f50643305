#!/bin/sh
# Releases the library for C, and checks that its header lists every claim as proved. It would list
# a `claim every method` as not proved, which is why Decoder's claims use its `given` field instead.
set -eu

work=$(mktemp -d)
trap 'rm -rf "$work"' EXIT

stet release sippuff.stet --lib c -o "$work"

grep -q 'Claims proved about the Stet source' "$work/sippuff.h"
if grep -A 3 'Claims stated in the Stet source, and not proved' "$work/sippuff.h"; then exit 1; fi
