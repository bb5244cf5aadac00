#!/bin/sh
# Runs the built program on surveys of 200,000 sections, in the shapes that would show up a deep
# recursion, a runaway indent or quadratic work.
set -e
count=200000

# Writes notes in which section i feeds the section that the awk expression gives. s0 is the outlet.
write_notes() {
  awk -v count=$count "BEGIN {
    print \"o s0\"
    for (i = 1; i <= count; i++) printf \"s s%d\nj s%d > s%d\n\", i, i, $1
    for (i = 2; i <= count; i += 2) printf \"d s%d: crack\nc s%d\n\", i, i
  }" > notes
}

expect_refused() {
  code=0
  "$PROGRAM" notes > out 2> err || code=$?
  test $code = 1
  test ! -s out
  test "$(tail -n 1 err)" = "flue: $1, so no diagram was drawn"
}

# A star, a balanced tree, a trunk with a twig at every level, and one long flue.
for shape in '0' 'int(i / 2)' '(i % 2 ? (i > 1 ? i - 2 : 0) : i - 1)' 'i - 1'; do
  write_notes "$shape"
  cat notes | "$PROGRAM" > out
  test "$(grep -c '█ s[0-9]*  *inspected$' out)" = 100000
  test "$(grep -c '░ s[0-9]*  *NOT INSPECTED$' out)" = 100000
  test "$(grep -c 'DEFECT  *crack$' out)" = 100000
  test "$(tail -n 1 out)" = '200,000 sections, 100,000 NOT INSPECTED, 100,000 defects recorded'
  test "$(wc -c < out)" -lt 100000000
done

# The long flue becomes one long loop.
echo "j s1 > s$count" >> notes
expect_refused '1 error'
test "$(head -n 1 err | tr -cd '>' | wc -c)" -eq $count

# Each section of the long flue is also joined to the outlet, so the loops overlap.
write_notes 'i - 1'
awk -v count=$count 'BEGIN { for (i = 2; i <= count; i++) printf "j s%d > s0\n", i }' >> notes
expect_refused '199,999 errors'
test "$(wc -c < err)" -lt 100000000

# Each section is joined only to itself, so it's both a loop and stranded.
write_notes 'i'
expect_refused '400,000 errors'

# Every section of the long flue is as long as it can be, and is seen by two runs that overlap.
awk -v count=$count 'BEGIN {
  print "o s0"
  for (i = 1; i <= count; i++) {
    printf "s s%d =999.99\nj s%d > s%d\n", i, i, i - 1
    printf "c s%d @0-400 ^499.99-700\nd s%d @500: nest\n", i, i
  }
}' > notes
"$PROGRAM" notes > out
test "$(grep -c '^░  *NOT INSPECTED 500-999.99 m up$' out)" = $count
test "$(tail -n 2 out)" = '200,000 sections, 200,000 PARTLY INSPECTED, 200,000 defects recorded
100,000,000 m seen of 199,998,000 m measured'
"$PROGRAM" notes --feet > out
test "$(grep -c '^░  *NOT INSPECTED 1,640.4-3,280.8 ft up$' out)" = $count
test "$(tail -n 1 out)" = '328,083,989.5 ft seen of 656,161,417.3 ft measured'

# Writes notes in which the camera saw every other centimetre of one section, four times over, with
# a defect for each run. It's at the run's bottom, and reaches down by the given centimetres.
write_stripes() {
  awk -v count=$count -v depth="$1" 'BEGIN {
    print "o pot\ns a =999.99\nj a > pot"
    for (i = 0; i < count; i++) {
      low = i * 7919 % 50000 * 2
      printf "c a @%.2f-%.2f\n", low / 100, (low + 1) / 100
      if (depth == 0) printf "d a @%.2f: crack\n", low / 100
      else if (low > 0) printf "d a @%.2f-%.2f: crack\n", (low - depth) / 100, low / 100
    }
  }' > notes
}

write_stripes 0
"$PROGRAM" notes > out
test "$(grep -c '^░' out)" = 49999
test "$(tail -n 2 out)" = '1 section, 1 PARTLY INSPECTED, 200,000 defects recorded
500 m seen of 999.99 m measured'
"$PROGRAM" --feet notes > out
test "$(grep -c '^░' out)" = 49999
test "$(tail -n 1 out)" = '1,640.4 ft seen of 3,280.8 ft measured'

write_stripes 1
expect_refused '199,996 errors'

# One line has each of its undeclared names in two spellings.
awk -v count=$count 'BEGIN {
  printf "o pot\nj pot"
  for (i = 1; i <= count; i++) printf " < S%d < s%d", i, i
}' > notes
expect_refused '200,000 errors'
test "$(grep -c '^notes:2: S[0-9]* isn.t declared' err)" = $count
