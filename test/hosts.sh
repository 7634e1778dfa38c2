#!/bin/sh
# Builds the library for C, and runs the C tests and the sample daemon. It runs in the package's folder.
set -eu

stet build --lib c presence.stet -o dist/c

# The C interface aborts on an argument that its Stet type can't hold, such as a variant's unknown
# kind, and no proof covers that. The header lists why each call may stop, which may only be for memory.
grep ' may stop: ' dist/c/presence.h >dist/stops.out
if grep -v ' may stop: uses the heap' dist/stops.out >&2; then exit 1; fi

# Prints README.md's lines between one that matches $1 and the next that matches $2.
from_readme() { sed -n "/$1/,/$2/p" README.md | sed '1d;$d'; }
from_readme '^```c$' '^```$' >dist/example.c

# The sanitizers catch a leak, or a value that's freed twice.
for source in hosts/c/tests.c hosts/c/daemon.c dist/example.c; do
  cc -std=c11 -g -Wall -Wextra -Werror -fsanitize=address,undefined -fno-sanitize-recover=all \
    -iquote . -iquote dist/c "$source" dist/c/presence_rt.c dist/c/libpresence.a -pthread \
    -o "dist/$(basename "$source" .c)"
done

dist/tests

# README.md's two examples print what it shows.
dist/example >dist/example.out
echo 'room 1 to 80%' | diff - dist/example.out
from_readme '<<END$' '^END$' | dist/daemon >dist/readme.out
test -s dist/readme.out
from_readme '^```text$' '^```$' | diff - dist/readme.out

for sample in evening night; do
  dist/daemon <"hosts/c/$sample.txt" >"dist/$sample.out"
  diff "hosts/c/$sample.expected" "dist/$sample.out"
done

# Bad lines are reported, and the daemon carries on.
status=0
printf '0:00:00 motion attic\nnonsense\n0:00:01 motion hall\n' | dist/daemon >dist/bad.out 2>dist/bad.err || status=$?
test "$status" = 1
printf 'line 1 was refused\nline 2 was refused\n' | diff - dist/bad.err
test "$(head -n 1 dist/bad.out)" = '00:00:01 hall 80%'

# The hours run on past 24, so a time after midnight that starts again from 0 has gone back.
status=0
printf '%s\n' '23:59:00 motion hall' '23:59:01 switch hall 80' '0:01:00 motion hall' '24:01:00 motion hall' \
  '24:03:31 switch hall 20' '24:04:01 switch hall 0' | dist/daemon >dist/midnight.out 2>dist/midnight.err || status=$?
test "$status" = 1
printf '%s\n' '23:59:00 hall 80%' '24:03:30 hall 20%' '24:04:00 hall 0%' | diff - dist/midnight.out
echo 'line 3 was refused' | diff - dist/midnight.err

# A line is refused whole, and never read as some other event.
expect_refused() {
  status=0
  printf '%s\n' "$1" | dist/daemon >dist/bad.out 2>dist/bad.err || status=$?
  if [ "$status" != 1 ] || [ -s dist/bad.out ] || [ "$(cat dist/bad.err)" != 'line 1 was refused' ]; then
    echo "wasn't refused: $1" >&2
    exit 1
  fi
}

expect_refused '0:00:00 daylight study 1e3'
expect_refused '0:75:00 motion study'
expect_refused '1:00:-9 motion study'
expect_refused '0:00:00 night attic'

# So is every kind of event with anything after it, however far along the line.
for event in 'motion study' 'open front' 'close front' 'daylight study 400' 'switch study 45' \
  'night study' 'day study'; do
  for rest in x .5 0000000000 ' x' ' 1 2' "$(printf '%5000s' x)"; do
    expect_refused "0:00:00 $event$rest"
  done
done

# The end of a long comment isn't an event.
printf '#%254s0:00:00 motion study\n' '' | dist/daemon >dist/comment.out
diff /dev/null dist/comment.out
