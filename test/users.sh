#!/bin/sh
# Tests builds in folders that several users share, since the fake disk doesn't enforce other
# users' permissions. Every build runs as root, but without root's power to override permissions,
# and `hand_over` makes what's in a folder another user's.
set -eu

as_user() { setpriv --bounding-set=-all --inh-caps=-all "$@"; }

touch probe
if ! { chown 1001:1001 probe && as_user test ! -w probe; } 2> /dev/null; then
  echo "it needs root and setpriv, to give files away and then obey their permissions" > "$SKIP_FILE"
  exit 0
fi

# Gives our files in a folder to a user who shares no group with us. The folder goes to a
# third, and keeps our group.
hand_over() {
  find "$1" -mindepth 1 -user 0 -exec chown -h "$2:$2" {} +
  chown 1000 "$1"
}

# Builds an index with --backup, which has to succeed and print nothing.
build() {
  as_user timeout 60 "$PROGRAM" build "$@" --formulas 10 --backup --quiet > out 2>&1 && test ! -s out \
    || { echo "build $*: $(cat out)"; ls -lan "$(dirname "$1")"; exit 1; }
}

# A folder that everyone may write.
mkdir -m 1777 open
build open/a
hand_over open 1001
build open/b

# A folder that's shared later.
mkdir -m 755 later
build later/a
hand_over later 1001
chmod 775 later
build later/b

# A backup that's another user's is refused, and that doesn't stop them from using it again.
mkdir -m 1777 refused
touch refused/a.old
hand_over refused 1001
build refused/a
code=0
as_user "$PROGRAM" build refused/a --formulas 10 --backup 2> out || code=$?
test $code = 3
test ! -s refused/a.old
rm refused/a
hand_over refused 1002
chown 0 refused/a.old
build refused/a
build refused/a

# Nor does a partial backup that an earlier version's refused build, or a killed one, has left.
mkdir -m 1777 partial
echo theirs > partial/.partial-backup-3251651376
hand_over partial 1001
build partial/a --seed 1
cp partial/a previous
build partial/a --seed 2
cmp partial/a.old previous

# Whatever the folder allowed before, and whatever the umask, one user after another can build
# there. Each keeps a backup, leaves only empty hidden files, and changes nothing of anyone else's.
visible() { stat -c '%n %a %u %g' "$1"; stat -c '%n %a %u %g %i' "$1"/first*; }
for before in 700 750 755 775 1777; do
  for after in 770 2775 730 777 1770 1733 1777; do
    for mask in 022 077; do
      for version in this earlier; do
        folder=$before-$after-$mask-$version
        mkdir -m $before $folder
        umask $mask
        if [ $version = this ]; then
          build $folder/first
        else
          touch $folder/first $folder/.fragrance-lock
          chmod "$(printf %o $((0$before & 0666)))" $folder/.fragrance-lock
        fi

        for user in 1001 1002; do
          hand_over $folder $user
          chmod $after $folder
          visible $folder > had
          build $folder/after-$user --seed 1
          cp $folder/after-$user previous
          build $folder/after-$user --seed 2
          cmp $folder/after-$user.old previous
          visible $folder | cmp - had
        done

        test -z "$(find $folder -name '.*' ! \( -type f -empty \))"
      done
    done
  done
done

# Another user's build has been killed, or is still running, with its lock half made.
for mode in 775 1777; do
  mkdir -m $mode half-$mode
  (umask 077 && touch half-$mode/.fragrance-lock-1.new-1)
  hand_over half-$mode 1001
  build half-$mode/a
done

# Builds of one index take turns, though half may write what earlier users left and half may not.
# Each comes by its own link, so every index that was replaced has to be in exactly one backup.
mkdir -m 775 store desk
build store/first
hand_over store 1001
"$PROGRAM" build store/i --formulas 200000 --quiet
for seed in 2 3 4 5 6 7 8 9; do
  ln -s ../store/i desk/$seed
  "$PROGRAM" build made-$seed --formulas 200000 --seed $seed --quiet
done

for round in 1 2 3 4 5; do
  cat store/i > made-1
  jobs=
  for seed in 2 3 4 5 6 7 8 9; do
    if [ $((seed % 2)) = 0 ]; then runner=as_user; else runner=env; fi
    $runner timeout 60 "$PROGRAM" build desk/$seed --formulas 200000 --seed $seed --backup --quiet &
    jobs="$jobs $!"
  done

  for job in $jobs; do wait $job; done
  test "$(cksum store/i desk/*.old | cut -d' ' -f1 | sort)" = "$(cksum made-* | cut -d' ' -f1 | sort)"
  find store -name '.*' -user 0 -exec chown $((1001 + round)) {} +
done
