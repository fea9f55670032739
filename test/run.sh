#!/bin/sh
# Tests the output and exit codes of the built program, $PROGRAM. It runs in an empty folder.
set -eu

# Runs a command, saves what it prints in the files out and err, and checks its exit code.
expect_exit() {
  expected_code=$1
  shift
  code=0
  "$@" > out 2> err || code=$?
  if [ "$code" != "$expected_code" ]; then
    echo "$*: expected exit code $expected_code, but got $code: $(cat err)"
    exit 1
  fi
}

expect_text() {
  grep -qF -- "$2" "$1" || { echo "expected '$2' in $1, but got: $(cat "$1")"; exit 1; }
}

expect_exit 0 "$PROGRAM" build index --formulas 50000
expect_text out 'Indexed 50,000 formulas'

expect_exit 0 "$PROGRAM" build /dev/null --formulas 10
expect_text out 'Indexed 10 formulas'

# Making this many formulas would take minutes, so any refusal of the path has to come first.
mkdir folder
mkfifo pipe
ln -s folder link
for path in pipe /dev/zero missing/index index/inner link folder; do
  expect_exit 3 timeout 10 "$PROGRAM" build $path --formulas 4294967295
  mv err plain_err
  expect_exit 3 timeout 10 "$PROGRAM" build $path --formulas 4294967295 --backup
  cmp err plain_err
  test ! -e $path.old
done
expect_text err "it's a folder"

expect_exit 0 "$PROGRAM" check index
expect_text out 'The index is sound'

expect_exit 0 "$PROGRAM" find index plenty of vetiver, some iris and a trace of smoke
expect_text out 'never unpacked'

expect_exit 2 "$PROGRAM" find index vetivert
expect_text err 'no ingredient called "vetivert"'

head -c 500000 index > short
expect_exit 1 "$PROGRAM" check short
expect_text err "it's truncated"

expect_exit 3 "$PROGRAM" check missing
expect_text err 'no such file or folder'

expect_exit 0 "$PROGRAM" --help
expect_text out usage

# The index and the report of skipped blocks are the same on any number of cores.
wishes='rose musk cedar bergamot amber vanilla jasmine lemon iris sandalwood gunpowder=9'
for cores in 1 4; do
  expect_exit 0 env STET_CORES=$cores "$PROGRAM" build index$cores --formulas 2000000
  expect_exit 0 env STET_CORES=$cores "$PROGRAM" find index$cores $wishes --top 5000
  grep -v Took out > found$cores
  expect_exit 0 env STET_CORES=$cores "$PROGRAM" find index$cores $wishes no tar at most 40 rose --top 5000
  grep -v Took out >> found$cores
done
cmp index1 index4
cmp found1 found4

# The program's limits have to allow a backup outside the working folder.
cp index previous
(cd folder && expect_exit 0 "$PROGRAM" build ../index --formulas 2000000 --backup)
expect_text folder/out 'Kept the previous index as ../index.old.'
cmp index.old previous
cmp index index1

# A link at INDEX stays, as it does without --backup, and the file that it led to is kept.
cp previous folder/target
ln -s folder/target linked
expect_exit 0 "$PROGRAM" build linked --formulas 2000000 --backup
test -L linked
cmp linked.old previous
cmp folder/target index1

# A link at INDEX.old is replaced, even one to the index, and nothing is written through it.
for make_link in 'ln -s index4' 'ln -s spring' 'ln -s nowhere' 'ln -s folder' 'ln spring'; do
  rm -f spring spring.old
  cp previous spring
  $make_link spring.old
  expect_exit 0 "$PROGRAM" build spring --formulas 10 --backup
  test ! -L spring.old
  cmp spring.old previous
  cmp index4 index1
done

# A backup that can't be kept is refused before any formula is made.
cp previous by_pipe
mkfifo by_pipe.old
cp previous by_folder
mkdir by_folder.old
cp previous back.old
ln -s back.old back
for path in by_pipe by_folder back; do
  expect_exit 3 timeout 10 "$PROGRAM" build $path --formulas 4294967295 --backup
  cmp $path previous
done
expect_text err link

# A build has done its job even if it can't print, but the other commands haven't.
to_full_disk() { "$@" > /dev/full; }
for option in '' --backup; do
  cp previous unprinted
  expect_exit 0 to_full_disk "$PROGRAM" build unprinted --formulas 2000000 $option
  expect_text err 'the index was saved'
  cmp unprinted index1
done
cmp unprinted.old previous
"$PROGRAM" build unprinted --formulas 10 > /dev/full 2>&1
for command in 'find index rose' 'show index 1' 'ingredients index' 'check index'; do
  expect_exit 3 to_full_disk "$PROGRAM" $command
done

# A lock on the folder belongs to the user, and a build doesn't wait for it.
expect_exit 0 timeout 10 flock . "$PROGRAM" build scheduled --formulas 1000 --backup
cp scheduled first
expect_exit 0 timeout 10 flock . "$PROGRAM" build scheduled --formulas 2000 --backup
cmp scheduled.old first

# Nor does it wait for a lock on anything else that the user can see.
mkdir desk store
cp first store/i
ln -s ../store/i desk/i
for path in store/i desk/i; do
  cp first $path.old
  for locked in . desk store $path $path.old; do
    for kind in --shared --exclusive; do
      rm store/i
      echo "$kind $locked" | tee store/i > had
      expect_exit 0 timeout 10 flock $kind $locked "$PROGRAM" build $path --formulas 1000 --backup
      cmp $path.old had
      cmp store/i first
    done
  done
done

# It does wait for a build of an earlier version, which holds the lock of that time.
cp first store/i
expect_exit 124 flock store/.fragrance-lock timeout 1 "$PROGRAM" build desk/i --formulas 10 --backup
cmp store/i first

# No hidden file is left behind, apart from an empty lock.
test "$(ls -A | grep '^[.]')" = .fragrance-lock-1
test ! -s .fragrance-lock-1
