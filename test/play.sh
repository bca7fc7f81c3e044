#!/bin/sh
# Starts the built server, opens its first screen in Chromium, and saves a picture in tmp/frames.png.
# It fails on a 500, or if the page is blank, or logs or throws an error.
# It's skipped if Chromium doesn't start. To have it fail instead, as in CI, remove --skip-without-chromium.

# screenshots.mjs deletes Chromium's profile while Chromium may still be writing to it, and then
# fails with ENOTEMPTY. So Chromium gets a profile in this script's own folder instead.
if REAL_CHROME=$(command -v "${CHROME:-chromium}"); then
  export REAL_CHROME PROFILE="$PWD/profile" CHROME="$PWD/chromium"
  cat > "$CHROME" <<'END'
#!/bin/sh
for argument; do
  shift
  case $argument in --user-data-dir=*) argument=--user-data-dir=$PROFILE ;; esac
  set -- "$@" "$argument"
done
exec "$REAL_CHROME" "$@"
END
  chmod +x "$CHROME"
fi

cd "$(dirname "$0")/.." || exit
exec node "$STET_ROOT/web/browser/screenshots.mjs" --skip-without-chromium "$PROGRAM" tmp/frames.png
