#!/bin/sh
# Runs a command as on a computer whose only fonts are DejaVu, which are wide. A page test can't
# choose its fonts, but its Chromium obeys fontconfig.
set -eu

folder=$(mktemp -d)
trap 'rm -rf "$folder"' EXIT
mkdir "$folder/fonts"
fc-list --format '%{file}\n' | grep DejaVu | while read -r font; do
  ln -sf "$font" "$folder/fonts"
done

cat > "$folder/fonts.conf" <<END
<fontconfig>
  <dir>$folder/fonts</dir>
  <cachedir>$folder/cache</cachedir>
  <include>conf.d</include>
</fontconfig>
END
export FONTCONFIG_FILE="$folder/fonts.conf"

if ! fc-list | grep -q DejaVu || fc-list : family | grep -v DejaVu; then
  echo "The fonts should be DejaVu, and no others." >&2
  exit 1
fi

"$@"
