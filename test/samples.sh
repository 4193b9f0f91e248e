#!/bin/sh
# Runs the built program on the sample books, as README.md does.
set -eu
examples=$(dirname "$0")/../examples

"$PROGRAM" compare "$examples/first.book" "$examples/second.book" -p 2 -o sheets.redo > report
diff "$examples/report.txt" report

"$PROGRAM" costs "$examples/first.book" "$examples/second.book" -p 2 > costs
diff "$examples/costs.txt" costs

"$PROGRAM" show sheets.redo | grep -E '^(Sheet|Page)' | tr '\n' , > pages
test "$(cat pages)" = "Sheet 1,Page 1,Page 2,Sheet 3,Page 5,Page 6 is blank,"

# A link to an edition is still that edition.
cp "$examples/second.book" new.book
ln -s new.book link
code=0
"$PROGRAM" compare "$examples/first.book" new.book -o link 2> error || code=$?
test "$code" = 2
grep -q 'would overwrite an edition' error
cmp "$examples/second.book" new.book
