#!/bin/sh
# Tests builds in folders that several users share, since the fake disk doesn't enforce other
# users' permissions. Every build runs as root, but without root's power to override permissions,
# and `hand_over` makes what's in a folder another user's.
set -eu

as_user() { setpriv --bounding-set=-all --inh-caps=-all "$@"; }

touch probe
if ! { chown 1001:1001 probe && as_user test ! -w probe; } 2> /dev/null; then
  echo "it needs root and setpriv, to give files away and then obey their permissions" > "$SKIP_FILE"
  exit 0
fi

# Gives our files in a folder to a user who shares no group with us. The folder goes to a
# third, and keeps our group.
hand_over() {
  find "$1" -mindepth 1 -user 0 -exec chown -h "$2:$2" {} +
  chown 1000 "$1"
}

# Builds an index with --backup, which has to succeed and print nothing.
build() {
  as_user timeout 60 "$PROGRAM" build "$@" --formulas 10 --backup --quiet > out 2>&1 && test ! -s out \
    || { echo "build $*: $(cat out)"; ls -lan "$(dirname "$1")"; exit 1; }
}

# A folder that everyone may write.
mkdir -m 1777 open
build open/a
hand_over open 1001
build open/b

# A folder that's shared later.
mkdir -m 755 later
build later/a
hand_over later 1001
chmod 775 later
build later/b
