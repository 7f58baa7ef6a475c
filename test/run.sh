#!/bin/sh
# Runs the built program, $PROGRAM, on a small ad and a huge one. It starts in an empty folder.
set -eu

font='{"space": 1, "widths": {"abcdefghijklmnopqrstuvwxyz0123456789,": 1}}'
extras='{"bold_word": 0, "photo": 0, "featured": 0}'
cat > card.json <<END
{
  "coverage": {"areas": {"Lagos": {"online": 0, "print": 0}}},
  "online": {"run_days": 7, "per_word": 1, "extras": $extras},
  "print": {
    "issue_day": "friday",
    "columns": {"single": {"width": 20, "per_line": 10}},
    "fonts": {"regular": $font, "bold": $font},
    "extras": $extras
  }
}
END

# Quotes an ad that has an opening and then repeats a phrase, and checks its total.
expect_total() {
  {
    printf '{"regions": ["Lagos"], "online": {"dates": ["2027-01-08"]},'
    printf '"print": {"column": "single", "dates": ["2027-01-08"]}, "text": "'
    awk -v opening="$1" -v phrase="$2" -v times="$3" \
      'BEGIN { printf "%s", opening; while (times-- > 0) printf "%s", phrase }'
    printf '"}'
  } > ad.json
  "$PROGRAM" card.json ad.json > out
  [ "$(tail -n 1 out)" = "TOTAL $4" ] || { echo "expected $4: $(tail -n 1 out)"; exit 1; }
}

# The phrase is 2 words and 1 line.
expect_total "" "call 0803 123 4567 " 1 ₦12.00
expect_total "" "call 0803 123 4567 " 100000 ₦1,200,000.00

# This is one run of figures, from which each number is taken in turn. It's 1 word and 1 line.
expect_total "0800 1700 " "0803 123 4567 " 100000 ₦1,100,012.00

# This has no spaces at all, and is 3 words and 1 line.
expect_total "" "fridge,cooker,table," 100000 ₦1,300,000.00

code=0
echo '{"text": "goat", "regions": ["Lagos"]}' | "$PROGRAM" card.json 2> err || code=$?
[ "$code" = 1 ] || { echo "expected a refusal, but got $code: $(cat err)"; exit 1; }
