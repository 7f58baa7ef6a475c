# Notes

## Open questions
- Should a landline or a foreign number keep a last group that looks like the start of a price? SPEC.md says that a number is one word however it's spaced, but the rule for prices spares only mobiles. For now the price wins, so `0201 2345 678,100%` is three words.
- Should the two exceptions to that rule apply to figures that only have a number's digits? For now they do, whichever reading wins. So a price is still torn in `09-01-2027 250,000`, which reads as the mobile `0901 202 7250`, and a time in `09-01-2027 9:05 0803 123 4567`, where `05 0803 123` could be an old landline.

## Rules that always hold
1. I pay for exactly the printed lines in my preview, or for the column's minimum if I have fewer.
2. None of my text is dropped, added to or reordered in print, and nor are its spaces and line breaks, but for the tidying below.
3. No line of my ad is wider than its column.
4. My phone number is one word however I space it, and a mobile number that ends a run of figures is never split between words, unless the whole run reads as phone numbers. A number lies within one run, and a run ends before a price or a time, as rule 15 says.
5. I pay once for each area that I reach, however my regions overlap, and for no other. I never pay for an ad that reaches none.
6. My total is the sum of the charges that I'm shown, and a discount never makes a run dearer or its price negative.
7. In a quote, or a run that's priced anew, a line is flagged if, and only if, it's short, ends a paragraph and is really billed. The saving shown is true.
8. Every charge and discount is that of the rate card that priced it, and I pay for one run on each date that I ask for.
9. My ad, change or stop is only refused for a fault that it has.
10. Leaving out the space after a comma between two words of letters never changes my word count.
11. However often I change my order, my payments less my refunds are exactly the prices of its runs, and no date is paid for twice on the site or in the sheet.
12. A closed run is never altered or refunded, no run is added after its last day, and sending the same ad again, if it's accepted, costs nothing.
13. Rules 1 and 5 hold for every run of my order, and a first booking costs what its quote does.
14. `most_parts` never lowers my count, and never changes a quote's print preview or print price. By a card without it, each of my words counts as one.
15. A phone number never takes in the start of my price or time, unless its first group completes a Nigerian mobile number, or a phone number begins straight after its comma or colon.
16. An online run that has begun is never altered or refunded.
17. I'm told of every run that my change misses, and of no other.

## Other rules
- A word is chargeable if it has a letter or a digit. An ad with no such word is refused.
- A comma ends a word when a letter, a digit or `₦` comes straight after it, unless it stands between two digits. Invisible characters beside it make no difference, and a keycap is a digit. No other sign ends a word.
- That holds for the count, for bold type and for wrapping. The comma stays with the word before it, a line may end after it, and no space is added in print.
- The empty braille cell and the Hangul fillers, which phones show as blanks, count as spaces.
- A phone number is a Nigerian mobile, landline (old or new) or 0700/0800 number that begins with 0 or 234, or any number that begins with + or 00. `803 123 4567` isn't one, or `80000 - 90000` would be too.
- Its digits may be those of any script, fancy ones such as `𝟎𝟖𝟎𝟑` (but not circled or raised ones) or keycaps. They may be parted by any whitespace, dashes, minus signs, full stops and round brackets. One that's typed on two lines is one word, but is printed and billed on two lines.
- Slashes and bullets aren't spacing, so `0803 / 123 / 4567` is three words.
- A run of figures is digits that are parted only by what may part a number's digits, up to any price or time that ends it. A number is made of whole groups of digits, and doesn't begin with the `00` of `17.00` or `17:00`.
- The groups of a price or a time are those that a reader sees, so invisible characters make no difference, and fancy digits and keycaps count. Figures after its comma or colon aren't a phone number if they'd need the start of another price or time.
- A run of figures gets the reading that joins the most words, and then takes the most digits. But if that leaves a digit over, and the run ends with a Nigerian mobile number, that number is taken whole, with any 234 or 00234 before it. The figures before it are then read by this same rule.
- It's that one reading that has to leave no digit over. So `+971 50 123 4567 080-3123-4567`, whose first number could take in the `080`, has its mobile number taken whole.
- Where the two halves of rule 4 clash, the mobile number that ends the run wins. So `0802 070 1234 2015` is read as `0802` and `070 1234 2015`.
- A date or a time may read as a number, and a line break doesn't end a number. A count that's a little short is better than charging twice for an oddly spaced number.
- A number shares a word with text that it touches, as in `Tel:0803 123 4567`, but two numbers are always two words. After a comma that ends a word, as in `Ade,0803 123 4567`, it's a word of its own. A comma before `+` or `(` doesn't end one, so `Ade,+234 803 123 4567` is one word.
- In a part, any combining mark is taken for an accent, even a vowel sign or a keycap's frame. One that stands on no letter or digit makes no part.
- A sign is between two letters or two digits even if the first has accents, or invisible characters are beside it. So `Ọ̀yọ́'s` is one part.
- No part ends inside figures that could be read as a phone number, even if they're a date or a time, or another reading wins. A word that begins among them is still a word. Slashes aren't spacing, so `0803/123/4567` has three.
- In print, a run of spaces is one space. Blank lines and invisible characters, such as a zero-width space or what's left of an emoji, are neither printed nor billed.
- A word or a phone number is broken only if it's wider than the column. It then starts on a new line, breaks at its own spaces if it has any, and gets no hyphen. A word that holds a number, such as `Tel:0803 123 4567`, breaks beside the number first. An opening bracket that touches a number stays with it.
- A tone mark that Unicode can't join to its letter takes no room. So `ẹ́` is as wide as `ẹ`, and a font that lists one has listed both.
- An accented letter that the font doesn't list is as wide as its plain letter. Any other unlisted character, or one that's wider than the column, is refused for print but allowed on the site.
- Bold type takes in any lone punctuation after the last bold word, as in `*** SALE ***`, up to the next word or typed line break.
- Asking for more bold words than the ad has makes it all bold, and only its real words are charged.
- A photo has a flat price, and takes none of the billed lines.
- A region costs the sum of its areas.
- The card's rates include VAT.
- Names of regions, areas and columns have to match the rate card exactly.
- A date that's given twice is one run. A print date with no issue is refused, and so are online runs that overlap. A quote doesn't refuse past dates.
- The site and the sheet count their runs apart. Runs needn't be consecutive to earn a discount.
- A run gets the largest discount that it has reached, on all of its charges. Its price is rounded down to the kobo.
- A discount doesn't reach back to earlier runs.
- No line is flagged if one line fewer would save nothing. Each flag gives the saving for one line, so they don't add up past the minimum.

## Other rules for orders
- A run's last day is its date less the `notice_days` on the card that's given. It's open through that day, and closed afterwards, so a shorter notice opens a run again. But an online run that the order already has is closed from its own date on, even if it was added that day.
- An ad that's exactly the last one sent changes no run, even one that has opened again. Any other change, or a stop, treats that run as open.
- Closed runs stay, whether the ad lists them or not. The ad's open dates replace the open runs, so leaving out the site or the sheet cancels its open runs.
- The site and the sheet each number their runs in date order, counting closed ones and not cancelled ones. A statement lists a cancelled run with the number and price that it had.
- An open run is kept if its date, text, regions, extras and column are as before. It keeps its charges, word count, preview and length. It keeps its discount too, unless its number changes, and then it gets the given card's. Any other open run is priced anew by the given card.
- Text is as before if only the way that its accents were typed differs. Regions are as before if they have the same names, in any order and however often. Other names for the same areas are a change.
- A missed run is told each time that an ad misses it, even if it's the same ad again. A stop misses none, and nor does an ad that leaves the run's date out.
- The whole ad has to be one that the given card would quote, even its closed dates.
- A date that's past its last day, and isn't already a run there, is refused. So is an online run that overlaps another, each taken at its own length, and a day before the last booking, change or stop, even one that cost nothing.
- Cutting a line rewords the ad, so every open run would be priced anew, on the site too. A flag's saving allows for that, taking the words to be as many as before. So it counts the kept runs, and what they'd lose or gain by a change of rates or of `most_parts`. If that leaves no saving, nothing is flagged.
- Open runs are shown together if they have the same charges, word count, preview, minimum and length.
- A change that costs nothing records no payment.
- An order is checked for adding up, and isn't signed. An edit that leaves it adding up isn't noticed.
- `--stop` needs `--order`, and it's a usage error to name an ad with it.
