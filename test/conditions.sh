#!/bin/sh
# A rule whose conditions nothing could meet would be proved too, so conditions.tests has examples of
# each. Only a run with --coverage checks that they meet the rule's `proved require` lines.
exec stet test --coverage
