#!/bin/sh
# Starts the built server, opens its first screen in Chromium, and saves a picture in tmp/frames.png.
# It fails on a 500, or if the page is blank, or logs or throws an error.
# It's skipped if Chromium doesn't start. To have it fail instead, as in CI, remove --skip-without-chromium.
cd "$(dirname "$0")/.." || exit

# Stet 56 sometimes fails to delete Chromium's temporary profile, which says nothing about the page.
# If that's all that a try reports, the whole check is made again, and still has to pass. A fault in
# the page is reported beside it, and makes the status 1.
only_untidy="FAILED: screenshots.mjs stopped: Error: ENOTEMPTY: directory not empty, rmdir '[^']*/browser-[^']*'"
for try in 1 2 3 4; do
  output=$(node "$STET_ROOT/web/browser/screenshots.mjs" --skip-without-chromium "$PROGRAM" tmp/frames.png 2>&1)
  status=$?
  printf '%s\n' "$output"
  report=$(printf '%s\n' "$output" | sed -n '/^FAILED: /,$p')
  if [ $status != 2 ] || printf '%s\n' "$report" | grep -qvx "$only_untidy"; then break; fi
  echo "Try $try couldn't tidy up."
done
exit $status
