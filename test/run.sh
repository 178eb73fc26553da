#!/bin/sh
# Runs the built program on a real folder with awkward things in it.
set -eu

mkdir -p spool/new
echo mail > spool/new/plain.eml
echo mail > "spool/new/$(printf 'line\nbreak')"
echo mail > "spool/new/$(printf 'not-utf8-\377')"
echo mail > spool/new/future.eml
touch -d 2400-01-01 spool/new/future.eml
mkfifo spool/wakeup
ln -s .. spool/new/loop
ln -s spool linked

"$PROGRAM" -n 2 -i 10ms linked > out
grep -F 'Not draining: the queue went from 4 to 4' out
grep -Fx 'Note: 1 link was skipped, such as linked/new/loop.' out

# A link out of the spool is followed once it's named, and its note then goes.
mkdir mail outer
echo mail > mail/order-17.eml
ln -s ../mail outer/new
"$PROGRAM" -n 2 -i 10ms --find 17 outer outer/new/ > out 2> err
grep -F 'outer/new/order-17.eml: waiting' out
test ! -s err

# A survey that's stopped early still gets its report through a pipe.
timeout 3 "$PROGRAM" -n 100000 -i 50ms spool 2> err | cat > out
grep -F 'Not draining: the queue went from 4 to 4' out
grep -F 'stopped after' err

# With --find, a note that can't be written changes neither the answers nor the exit code.
: > spool/new/plain.eml.sending
"$PROGRAM" -n 2 -i 10ms --find plain spool 2> err > out
grep -F 'Note: 1 file was taken' err
"$PROGRAM" -n 2 -i 10ms --find plain spool 2> /dev/full > again
cmp out again
{ "$PROGRAM" -n 2 -i 200ms --find plain spool 2>&1 > again; echo $? > code; } | true
cmp out again
grep -Fx 0 code
