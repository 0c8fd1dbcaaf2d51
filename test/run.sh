#!/bin/sh
# Tries the built program, $PROGRAM, on a real disk. It runs in an empty folder.
set -eu

# Runs the program, and checks its exit code and what it prints.
check() {
  expected_code=$1
  expected_output=$2
  shift 2
  code=0
  output=$("$PROGRAM" "$@" 2> err) || code=$?
  if [ "$code" != "$expected_code" ] || [ "$output" != "$expected_output" ]; then
    echo "$*: exited with $code and printed '$output': $(cat err)"
    exit 1
  fi
}

check 0 '' create f --key-size 8 --value-size 1000
check 0 '' put f 'a b' "$(printf 'x\377y')"
check 0 "$(printf 'x\377y')" get f 'a b'
check 0 '' delete f 'a b'
check 1 '' get f 'a b'
check 2 '' put f '' v
check 3 '' get missing k

# Growth keeps a link to the file, and the file's permissions, and leaves nothing beside it.
mkdir elsewhere
mv f elsewhere/f
ln -s elsewhere/f f
chmod 640 elsewhere/f
for n in $(seq 20); do check 0 '' put f "k$n" "v$n"; done
for n in $(seq 20); do check 0 "v$n" get elsewhere/f "k$n"; done
test -L f
test "$(stat -c %a elsewhere/f)" = 640
test "$(ls -A elsewhere)" = f

# A link may lead out of the folder that dumps use for temporary space.
mkdir temp
ln -s ../elsewhere/f temp/f
(export TMPDIR="$PWD/temp" && check 0 '' put temp/f k1 v1 && check 0 v1 get temp/f k1)

# Four writers at once lose nothing, though the file grows under them.
check 0 '' create shared --key-size 8 --value-size 1000
for writer in a b c d; do
  (for n in $(seq 25); do "$PROGRAM" put shared "$writer$n" "$n"; done) &
done
wait
for writer in a b c d; do
  for n in $(seq 25); do check 0 "$n" get shared "$writer$n"; done
done

# A dump that's larger than a pipe's buffer can feed a batch on the same file.
check 0 '' create piped --key-size 8 --value-size 8
seq 50000 | sed 's/.*/put & &/' | "$PROGRAM" batch piped > /dev/null
"$PROGRAM" dump piped | sed 's/put \([^ ]*\).*/delete \1/' | timeout 60 "$PROGRAM" batch piped > out
check 0 'ok: 0 records' check piped

# So can one that's too large to print as it's made, when its reader is slow to start.
seq 400000 | sed 's/.*/put & &/' | "$PROGRAM" batch piped > /dev/null
"$PROGRAM" dump piped | (read -r _ && timeout 60 "$PROGRAM" put piped last 1 && wc -l) > out
test "$(cat out)" = 399999

# A dump whose reader goes away stops, and says why.
("$PROGRAM" dump piped 2> err || echo $? > code) | head -n 1 > /dev/null
test "$(cat code)" = 3
