#!/bin/sh
# Runs the built program, $PROGRAM, on a small ad and a huge one. It starts in an empty folder.
set -eu

font='{"space": 1, "widths": {"abcdefghijklmnopqrstuvwxyz0123456789,.": 1}}'
extras='{"bold_word": 0, "photo": 0, "featured": 0}'
cat > card.json <<END
{
  "coverage": {"areas": {"Lagos": {"online": 0, "print": 0}}},
  "online": {"run_days": 7, "per_word": 1, "most_parts": 4, "extras": $extras},
  "print": {
    "issue_day": "friday",
    "columns": {"single": {"width": 20, "per_line": 10}},
    "fonts": {"regular": $font, "bold": $font},
    "extras": $extras
  }
}
END

# Quotes an ad that has an opening and then repeats a phrase, and checks its total.
expect_total() {
  {
    printf '{"regions": ["Lagos"], "online": {"dates": ["2027-01-08"]},'
    printf '"print": {"column": "single", "dates": ["2027-01-08"]}, "text": "'
    awk -v opening="$1" -v phrase="$2" -v times="$3" \
      'BEGIN { printf "%s", opening; while (times-- > 0) printf "%s", phrase }'
    printf '"}'
  } > ad.json
  "$PROGRAM" card.json ad.json > out
  [ "$(tail -n 1 out)" = "TOTAL $4" ] || { echo "expected $4: $(tail -n 1 out)"; exit 1; }
}

# The phrase is 2 words and 1 line.
expect_total "" "call 0803 123 4567 " 1 ₦12.00
expect_total "" "call 0803 123 4567 " 100000 ₦1,200,000.00

# This is one run of figures, from which each number is taken in turn. It's 1 word and 1 line.
expect_total "0800 1700 " "0803 123 4567 " 100000 ₦1,100,012.00

# Each price ends the run before it. The phrase is 2 words and 1 line.
expect_total "" "0700 732 6850 2,500 " 100000 ₦1,200,000.00

# This has no spaces at all, and is 3 words and 1 line.
expect_total "" "fridge,cooker,table," 100000 ₦1,300,000.00

# This is all one word, with 3 parts to a line.
expect_total "" "fridge.cooker.table." 100000 ₦1,300,000.00

code=0
echo '{"text": "goat", "regions": ["Lagos"]}' | "$PROGRAM" card.json 2> err || code=$?
[ "$code" = 1 ] || { echo "expected a refusal, but got $code: $(cat err)"; exit 1; }

# A quote is written to a full disk, on a system that has this stand-in for one.
if [ -c /dev/full ]; then
  expect_total "" "call 0803 123 4567 " 1 ₦12.00
  code=0
  "$PROGRAM" card.json ad.json > /dev/full 2> err || code=$?
  [ "$code" = 3 ] && grep -q 'the output is incomplete' err ||
    { echo "expected lost output, but got $code: $(cat err)"; exit 1; }
fi

# Writes an ad that runs online every 7 days of the first 28 of each month, for $2 years from 2028.
write_long_ad() {
  awk -v text="$1" -v years="$2" 'BEGIN {
    printf "{\"text\": \"%s\", \"regions\": [\"Lagos\"], \"online\": {\"dates\": [", text
    for (run = 0; run < 48 * years; run++) {
      month = int(run / 4)
      printf "%s\"%d-%02d-%02d\"", run ? "," : "", 2028 + month / 12, month % 12 + 1, run % 4 * 7 + 1
    }
    printf "]}}"
  }' > ad.json
}

expect_due() {
  due=$1
  shift
  "$PROGRAM" card.json "$@" > out
  [ "$(tail -n 1 out)" = "$due" ] || { echo "expected $due: $(tail -n 1 out)"; exit 1; }
}

# An order of 48,000 runs is booked, reworded with half of them closed, and stopped.
write_long_ad goat 1000
"$PROGRAM" card.json ad.json --on 2027-01-06 --json > order.json
write_long_ad "fat goat" 1000
expect_due "TO PAY ₦24,000.00" ad.json --on 2527-12-31 --order order.json
expect_due "REFUND ₦24,000.00" --on 2527-12-31 --order order.json --stop

# With a notice of 1,000 years they're all closed, so the half that aren't over are missed.
sed 's/"run_days": 7/&, "notice_days": 365000/' card.json > strict.json
"$PROGRAM" strict.json ad.json --on 2527-12-31 --order order.json --json > out 2> err
first="TOO LATE: run 24001, of 2528-01-01, has closed and stays as it was."
[ "$(head -n 1 err)" = "$first" ] && [ "$(grep -c '^TOO LATE' err)" = 24000 ] ||
  { echo "expected 24,000 missed runs: $(head -n 1 err)"; exit 1; }

# An order for a huge ad is booked, reworded to be one line longer, and stopped.
expect_total "" "call 0803 123 4567 " 100000 ₦1,200,000.00
"$PROGRAM" card.json ad.json --on 2027-01-06 --json > order.json
expect_total "" "call 0803 123 4567 " 100001 ₦1,200,012.00
expect_due "TO PAY ₦12.00" ad.json --on 2027-01-07 --order order.json
expect_due "REFUND ₦1,200,000.00" --on 2027-01-07 --order order.json --stop

# On its own date, only the sheet is still open.
expect_due "TO PAY ₦10.00" ad.json --on 2027-01-08 --order order.json
expect_due "REFUND ₦1,000,000.00" --on 2027-01-08 --order order.json --stop
