#!/bin/sh
# Runs each test with "in sight" in its title again, as on a computer whose only fonts are DejaVu,
# which are wide. A page test can't choose its fonts, but its Chromium obeys fontconfig.
set -eu

if ! fc-list "DejaVu Serif" | grep -q . || ! fc-list "DejaVu Sans" | grep -q .; then
  echo "This needs fontconfig and the DejaVu fonts." > "$SKIP_FILE"
  exit 0
fi

folder=$(mktemp -d)
trap 'rm -rf "$folder"' EXIT
mkdir "$folder/fonts"
fc-list --format '%{file}\n' | grep DejaVu | while read -r font; do
  ln -sf "$font" "$folder/fonts"
done

cat > "$folder/fonts.conf" <<END
<fontconfig>
  <dir>$folder/fonts</dir>
  <cachedir>$folder/cache</cachedir>
  <include>conf.d</include>
</fontconfig>
END
export FONTCONFIG_FILE="$folder/fonts.conf"

if fc-list : family | grep -v DejaVu; then
  echo "Those fonts should have been left out."
  exit 1
fi

# Without --fresh, a pass in the usual fonts would be taken from the cache.
stet test --fresh --only "in sight"
