#!/bin/sh
# Runs each test with "in sight" in its title again, in DejaVu. Without --fresh, its pass in the usual
# fonts would be taken from the cache.
cd "$(dirname "$0")/.."
exec scripts/in-dejavu.sh stet test --fresh --only "in sight"
