#!/bin/sh
# Runs the built program on surveys of 200,000 sections, in the shapes that would show up a deep
# recursion, a runaway indent or quadratic work.
set -e
count=200000

# Writes notes in which section i feeds the section that the awk expression gives. s0 is the outlet.
write_notes() {
  awk -v count=$count "BEGIN {
    print \"o s0\"
    for (i = 1; i <= count; i++) printf \"s s%d\nj s%d > s%d\n\", i, i, $1
    for (i = 2; i <= count; i += 2) printf \"d s%d: crack\nc s%d\n\", i, i
  }" > notes
}

expect_refused() {
  code=0
  "$PROGRAM" notes > out 2> err || code=$?
  test $code = 1
  test ! -s out
  test "$(tail -n 1 err)" = "flue: $1, so no diagram was drawn"
}

# A star, a balanced tree, a trunk with a twig at every level, and one long flue.
for shape in '0' 'int(i / 2)' '(i % 2 ? (i > 1 ? i - 2 : 0) : i - 1)' 'i - 1'; do
  write_notes "$shape"
  cat notes | "$PROGRAM" > out
  test "$(grep -c '█ s[0-9]*  *inspected$' out)" = 100000
  test "$(grep -c '░ s[0-9]*  *NOT INSPECTED$' out)" = 100000
  test "$(grep -c 'DEFECT  *crack$' out)" = 100000
  test "$(tail -n 1 out)" = '200,000 sections, 100,000 NOT INSPECTED, 100,000 defects recorded'
  test "$(wc -c < out)" -lt 100000000
done

# The long flue becomes one long loop.
echo "j s1 > s$count" >> notes
expect_refused '1 error'
test "$(head -n 1 err | tr -cd '>' | wc -c)" -eq $count

# Each section of the long flue is also joined to the outlet, so the loops overlap.
write_notes 'i - 1'
awk -v count=$count 'BEGIN { for (i = 2; i <= count; i++) printf "j s%d > s0\n", i }' >> notes
expect_refused '199,999 errors'
test "$(wc -c < err)" -lt 100000000

# Each section is joined only to itself, so it's both a loop and stranded.
write_notes 'i'
expect_refused '400,000 errors'
