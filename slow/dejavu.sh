#!/bin/sh
# Runs the tests of what stays in sight again, in DejaVu. Without --fresh, their passes in the usual
# fonts would be taken from the cache.
cd "$(dirname "$0")/.."
exec scripts/in-dejavu.sh stet test --fresh site/src/in_sight.tests
