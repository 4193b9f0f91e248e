#!/bin/sh
# Keeps the earlier file on a real disk, where there are pipes, descriptors and limits on access.
set -eu
examples=$(dirname "$0")/../examples

compare() { "$PROGRAM" compare "$examples/first.book" "$examples/second.book" -p 2 -o "$1"; }

# Runs a comparison that has to exit with 3, print no report, and name the file that's given.
refused() {
  code=0
  compare "$1" > report 2> error || code=$?
  test "$code" = 3
  test ! -s report
  grep -qF "$2" error
}

compare fresh > report
cat fresh report > both

# A large, private file, which isn't below the working folder.
mkdir here there
head -c 50000000 /dev/urandom > earlier
cp earlier there/out
chmod 600 there/out
(cd here && compare ../there/out > /dev/null)
cmp fresh there/out
cmp earlier there/out.old
test "$(ls -l there/out.old | cut -c 1-10)" = -rw-------
test "$(ls -A there | tr '\n' ,)" = out,out.old,

# It's just as private if it replaces a file that anyone could read.
chmod 644 there/out.old
echo private > there/out
compare there/out > /dev/null
test "$(cat there/out.old)" = private
test "$(ls -l there/out.old | cut -c 1-10)" = -rw-------

# Devices and descriptors are written as they are.
compare /dev/null | cmp report -
compare /dev/stdout | cmp both -
echo before > log
compare /dev/stdout >> log
(echo before && cat both) | cmp log -
test ! -e /dev/stdout.old
compare /dev/fd/3 3> third > /dev/null
cmp fresh third

# A descriptor's file would be written over, and there's nowhere to put its copy.
echo earlier > third
refused /dev/fd/3 /dev/fd/3.old 3>> third
test "$(cat third)" = earlier

# A named pipe is neither read nor written, whichever name it has.
mkfifo pipe out.old
refused pipe pipe
test ! -e pipe.old
echo earlier > out
refused out out.old
test "$(cat out)" = earlier
