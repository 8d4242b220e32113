#!/bin/sh
# Starts Chromium for test/play.sh, with its network service inside the main process.
# As a process of its own, that service outlives the browser for a moment, and saves a file in the
# profile while the profile is being removed. The test then fails with ENOTEMPTY, though the page is fine.
exec "$REAL_CHROMIUM" --enable-features=NetworkServiceInProcess2 "$@"
