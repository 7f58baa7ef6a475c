#!/bin/sh
# Runs the built program, $PROGRAM, on a small ad and a huge one. It starts in an empty folder.
set -eu

font='{"space": 1, "widths": {"abcdefghijklmnopqrstuvwxyz0123456789": 1}}'
extras='{"bold_word": 0, "photo": 0, "featured": 0}'
cat > card.json <<END
{
  "coverage": {"areas": {"Lagos": {"online": 0, "print": 0}}},
  "online": {"run_days": 7, "per_word": 1, "extras": $extras},
  "print": {
    "issue_day": "friday",
    "columns": {"single": {"width": 20, "per_line": 10}},
    "fonts": {"regular": $font, "bold": $font},
    "extras": $extras
  }
}
END

# Quotes an ad that repeats a phrase, which is 2 words and 1 line, and checks its total.
expect_total() {
  {
    printf '{"regions": ["Lagos"], "online": {"dates": ["2027-01-08"]},'
    printf '"print": {"column": "single", "dates": ["2027-01-08"]}, "text": "'
    awk -v times="$1" 'BEGIN { while (times-- > 0) printf "call 0803 123 4567 " }'
    printf '"}'
  } > ad.json
  "$PROGRAM" card.json ad.json > out
  [ "$(tail -n 1 out)" = "TOTAL $2" ] || { echo "expected $2: $(tail -n 1 out)"; exit 1; }
}

expect_total 1 ₦12.00
expect_total 100000 ₦1,200,000.00

code=0
echo '{"text": "goat", "regions": ["Lagos"]}' | "$PROGRAM" card.json 2> err || code=$?
[ "$code" = 1 ] || { echo "expected a refusal, but got $code: $(cat err)"; exit 1; }
