#!/bin/sh
# Builds the library for C, and tests it from there. It runs in the package's folder.
set -eu

work=$(mktemp -d)
trap 'rm -rf "$work"' EXIT

stet build --lib c sippuff.stet -o "$work/c"

compile() {
  cc -O2 -Wall -Wextra -Werror -iquote "$work/c" "hosts/c/$1.c" "$work/c/libsippuff.a" -pthread -lm -o "$work/$1"
}

compile api_test
"$work/api_test"

compile daemon
compile fake_sensor
python3 -B hosts/c/daemon_test.py "$work"
