#!/bin/sh
# Checks one crowded evening in DejaVu, with and without a notice. slow/dejavu.sh checks many more.
set -u

if ! fc-list "DejaVu Serif" | grep -q .; then
  echo "This needs fontconfig and the DejaVu fonts." > "$SKIP_FILE"
  exit 0
fi

printed=$(scripts/in-dejavu.sh stet eval site/src/in_sight.stet --for 5m <<'END'
check_crowded_evening(tight_in_dejavu, :nothing); "in sight"
check_crowded_evening(tight_in_dejavu, :full_storage); "in sight"
END
)
echo "$printed"
[ "$(echo "$printed" | grep -c '=> "in sight"$')" = 2 ]
