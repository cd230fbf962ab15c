#!/bin/sh
# Checks one crowded evening in DejaVu, with and without a notice. slow/dejavu.sh checks many more.
set -u

if ! fc-list "DejaVu Serif" | grep -q .; then
  echo "This needs fontconfig and the DejaVu fonts." > "$SKIP_FILE"
  exit 0
fi

printed=$(scripts/in-dejavu.sh stet eval site/src/cards/evening.stet --for 5m <<'END'
check_busy_evening(open_save(save_on_evening(24, :thursday, [])), 11); "in sight"
tab = open_tab("/"); show_save(tab, save_on_evening(24, :thursday, []), :full_storage); check_busy_evening(tab, 11); "in sight"
END
)
echo "$printed"
[ "$(echo "$printed" | grep -c '=> "in sight"$')" = 2 ]
