#!/bin/sh
set -eu

project=$(cd "$(dirname "$0")/.." && pwd)
scratch=$(mktemp -d)
trap 'rm -rf "$scratch"' EXIT
cd "$scratch"

# Writes the records of 20,000 students. The arguments are fields in JSON: the rest of the policy's,
# those of each student with an even number, and those of each with an odd one.
college() {
  awk -v policy="$1" -v even="$2" -v odd="$3" 'BEGIN {
    printf "{\"policy\": {\"min_gpa\": 2, \"min_completion\": 67,"
    printf "\"program_credits\": 120, %s}, \"students\": [", policy
    for (student = 0; student < 20000; student++) {
      printf "%s{\"id\": \"s%d\", %s}\n", student ? "," : "", student, student % 2 ? odd : even
    }
    print "]}"
  }'
}

# Runs the built program on a large college: 20,000 students with eight terms of five courses.
# Every other student fails everything.
eight_terms() {
  for term in 0 1 2 3 4 5 6 7; do
    courses=$(seq -s , -f '{"course": "C %g", "credits": 3, "grade": "'"$1"'"}' \
      $((term * 5)) $((term * 5 + 4)))
    echo '{"name": "t'$term'", "courses": ['"$courses"']}'
  done | paste -s -d , -
}

college '"credit_limit": 180' "\"terms\": [$(eight_terms B)]" "\"terms\": [$(eight_terms F)]" \
  > college.json

"$PROGRAM" college.json > out
test "$(grep -c '^s[0-9]*[02468]: good standing, eligible' out)" = 10000
test "$(grep -c '^s[0-9]*[13579]: suspension, not eligible' out)" = 10000
test "$(grep -c 'finishing within the limit of 180 is impossible' out)" = 10000

# With room under the limit, those who failed everything need the longest plan that's allowed.
sed '1s/: 180}/: 400, "recovery": {"max_gpa": 3, "max_terms": 20}}/; 1s/: 67,/: 60,/' college.json |
  "$PROGRAM" > out
test "$(grep -c 'recovery plan' out)" = 10000
test "$(grep -c '^  Shortest recovery plan: 20 terms of 12 credits' out)" = 10000

# Half of these students finish an incomplete over the summer. The others are on the longest plan
# and the smallest load, which restores good standing after 120,000 terms.
spring='{"name": "Spring", "courses": [{"course": "BIO", "credits": 6, "grade": "I"}]}'
summer='{"name": "Summer", "resolved": [{"course": "BIO", "grade": "C"}]}'
fall='{"name": "Fall", "courses": [{"course": "ART", "credits": 6, "grade": "F"}]}'
plan='{"min_gpa": 2.01, "min_completion": 100, "terms": 9223372036854775807}'
winter='{"name": "Winter", "appeal": {"approved": true, "plan": '$plan'}}'
late="\"next_load\": 0.01, \"terms\": [$spring, $summer]"
planned="\"next_load\": 0.01, \"terms\": [$spring, $fall, $winter]"
college '"credit_limit": 10000' "$late" "$planned" | "$PROGRAM" > out
test "$(grep -c '^  Summer: met the standards after late grades$' out)" = 10000
test "$(grep -c '^  To meet the plan in each of the next' out)" = 10000
test "$(grep -c 'Just meeting the plan' out)" = 0

# After one failed term, each of these students is proposed more terms than they have aid for.
failed="\"terms\": [$fall]"
college '"credit_limit": 180, "recovery": {"max_gpa": 3, "max_terms": 4}' "$failed" "$failed" |
  "$PROGRAM" > out
test "$(grep -c '^    Just meeting it loses aid after 1 term,' out)" = 20000

# The last student's id is the first's, but for a space and a NUL.
code=0
sed 's/"s19999"/"s 0\\u0000"/' college.json | "$PROGRAM" > out 2> err || code=$?
test "$code" = 1
test ! -s out
grep -qF 'two students with the same id, s0 and "s 0\x00"' err

# A file that was cut short gives no report at all.
code=0
head -n 100 college.json | "$PROGRAM" > out 2> err || code=$?
test "$code" = 1
test ! -s out
grep -q '^aid-standing: ' err

# A report that goes to a full disk is said to be incomplete. Not every system has this device.
if [ -c /dev/full ]; then
  code=0
  "$PROGRAM" "$project/examples/office.json" > /dev/full 2> err || code=$?
  test "$code" = 3
  grep -q '^aid-standing: the output is incomplete' err
fi
