#!/bin/sh
# Releases the library for C, and checks that its header lists every claim as proved.
set -eu

work=$(mktemp -d)
trap 'rm -rf "$work"' EXIT

stet release sippuff.stet --lib c -o "$work"

grep -q 'Claims proved about the Stet source' "$work/sippuff.h"
if grep -A 3 'Claims stated in the Stet source, and not proved' "$work/sippuff.h"; then exit 1; fi
