#!/bin/sh
# Runs the built program, $PROGRAM, as a mechanic would. It starts in an empty folder.
set -eu

# Runs the program, saves what it prints in the files out and err, and checks its exit code.
expect_exit() {
  wanted=$1
  shift
  code=0
  "$PROGRAM" "$@" > out 2> err || code=$?
  [ "$code" = "$wanted" ] || { echo "$*: exited with $code, not $wanted: $(cat err)"; exit 1; }
}

expect_line() {
  grep -qE -- "$2" "$1" || { echo "no line of $1 matches '$2':"; cat "$1"; exit 1; }
}

expect_exit 0 example
mv out ojek.json

# The first in the ranking has the same figures when it's shown by itself.
expect_exit 0 rank ojek.json
expect_line out '^ 1 +2\.049 .* 6 x 18 g +108 +1500rpm '
expect_exit 0 show ojek.json --rollers 18 --spring 1500rpm
expect_line out '^Fuel +2\.049 '

# So has the advised swap, which keeps the fitted spring and half of the fitted rollers.
expect_exit 0 swap ojek.json
expect_line out '^ 1 +4,217,000 .* 2\.051 +3 x 13 g \+ 3 x 18 g +18 g +fitted '
expect_exit 0 show ojek.json --rollers 13,18
expect_line out '^Fuel +2\.051 '

# The largest money and distance don't overflow.
sed -E 's/"(price|fuel_per_l|labor)": [0-9]+/"\1": 100000000/g; s/"km": 20000/"km": 1000000/' \
  ojek.json > dear.json
expect_exit 0 swap dear.json
expect_line out '^Advice: swap to #1, which saves 74,700,000,000 over 1,000,000 km\.$'

# Parts and labor together are over even the largest budget.
expect_exit 0 swap dear.json --budget 100000000
expect_line out "^Advice: keep what's fitted\.$"

# If what's fitted is rejected, that cost is still named.
sed 's/"rollers": \[13\]/"rollers": [18]/' dear.json > dear_rejected.json
expect_exit 1 swap dear_rejected.json --budget 100000000
expect_line out 'The cheapest swap that passes costs 200,000,000\.$'

expect_exit 1 show ojek.json --rollers 8 --spring 2000rpm
expect_line out 'REJECTED: overspeeds the engine$'
expect_exit 2 rank missing.json
expect_line err 'no such file'

# The example, padded to exactly 10,000,000 bytes, is read. One more byte is a mistake.
{ cat ojek.json; yes '' | head -c $((10000000 - $(wc -c < ojek.json))); } > padded.json
expect_exit 0 rank padded.json
cat padded.json | expect_exit 0 rank /dev/stdin
echo >> padded.json
for command in rank swap "show --rollers 18 --spring 1500rpm"; do
  expect_exit 2 $command padded.json
  expect_line err '^rollers: padded.json: is over the limit of 10,000,000 bytes$'

  # So is a stream that never ends.
  expect_exit 2 $command /dev/zero
  expect_line err '10,000,000 bytes'
  yes | expect_exit 2 $command /dev/stdin
  expect_line err '10,000,000 bytes'
done

if [ -w /dev/full ]; then
  for command in "rank ojek.json" "show ojek.json --rollers 18 --spring soft" "swap ojek.json" \
      example --help help "rank --help" "show -h"; do
    code=0
    "$PROGRAM" $command > /dev/full 2> err || code=$?
    [ "$code" = 3 ] || { echo "$command: a full disk gave exit code $code, not 3"; exit 1; }
  done
fi

# A wholesaler's stock: every quarter gram from 5 to 30, and 24 springs, in a 12-slot variator.
awk '
  /"slots"/ { sub(/6/, "12") }
  /"fitted":/ { sub(/13/, "6.5") }
  { print }
  /"rollers": \[$/ {
    for (quarters = 20; quarters <= 120; quarters++)
      printf "{\"grams\": %d.%02d, \"sets\": 1, \"price\": %d},\n",
        quarters / 4, quarters % 4 * 25, 50000 + 200 * quarters
  }
  /"springs": \[/ {
    for (n = 1; n <= 20; n++)
      printf "{\"name\": \"s%d\", \"preload_n\": %d, \"rate_n_per_mm\": 8, \"price\": 70000},\n",
        n, 200 + 20 * n
  }
' ojek.json > large.json
expect_exit 0 rank large.json
expect_line out '^2,688 of 14,280 combinations passed'

# As in the example, the best swap reaches 93 g in all, and it buys the cheapest set that can.
expect_exit 0 swap large.json --top 1000000
expect_line out '^ +1 +4,193,200 +91,200 .* 12 x 7\.75 g +7\.75 g +fitted '

# A budget just short of that leaves the same rows in the same order, less those that cost more.
rows_within() {
  awk -v budget="$1" '$1 ~ /^[0-9]+$/ { $1 = ""; gsub(/,/, "", $3); if ($3 + 0 <= budget) print }' out
}

rows_within 91199 > wanted
expect_exit 0 swap large.json --top 1000000 --budget 91199
rows_within 1000000000 > listed
[ -s listed ] && cmp wanted listed || { echo "the budget left the wrong rows:"; cat out; exit 1; }
