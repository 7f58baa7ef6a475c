# Notes

## Rules that always hold
1. In a quote, and in every run of my order, I pay for exactly the printed lines in my preview, or for the column's minimum if I have fewer.
2. None of my text is dropped, added to or reordered in print, and nor are its spaces and line breaks, but for the tidying below.
3. No line of my ad is wider than its column.
4. My phone number is one word however I space it, and a mobile number that ends a run of figures is never split between words, unless the whole run reads as phone numbers. But a number never takes in the start of a price or a time, unless that first group completes a Nigerian mobile number, or a phone number begins straight after the comma or colon.
5. In a quote, and in every run of my order, I pay once for each area that I reach, however my regions overlap, and for no other. I never pay for an ad that reaches none.
6. My total is the sum of the charges that I'm shown, and a discount never makes a run dearer or its price negative.
7. In a quote, or a run that's priced anew, a line is flagged if, and only if, it's short, ends a paragraph and is really billed. The saving shown is true.
8. Every charge and discount is that of the rate card that priced it, and I pay for one run on each date that I ask for.
9. My ad, change or stop is only refused for a fault that it has.
10. Leaving out the space after a comma between two words of letters never changes my word count.
11. A first booking costs what its quote does. However often I then change my order, my payments less my refunds are exactly the prices of its runs, and no date is paid for twice on the site or in the sheet.
12. A closed run is never altered or refunded, and an online run that has begun is always closed. No run is added after its last day, and sending the same ad again, if it's accepted, costs nothing.
13. `most_parts` never lowers my count, and never changes a quote's print preview or print price.
14. I'm told of every run that my change misses, and of no other.

## Other rules

### Words and parts
- A comma that ends a word does so for the count, for bold type and for wrapping. It stays with the word before it, a line may end after it, and no space is added in print.
- Fancy digits and keycaps count as digits beside a comma, and in a price or a time. The groups of a price or a time are those that a reader sees, whatever invisible characters they have.
- In a part, any combining mark is taken for an accent, even a vowel sign or a keycap's frame. One that stands on no letter or digit makes no part.
- In a part, a sign is between two letters or two digits even if the first has accents, or invisible characters are beside it. So `Ọ̀yọ́'s` is one part.
- The empty braille cell and the Hangul fillers, which phones show as blanks, count as spaces.

### Phone numbers
- A phone number is a Nigerian mobile, landline (old or new) or 0700/0800 number that begins with 0 or 234, or any number that begins with + or 00. `803 123 4567` isn't one, or `80000 - 90000` would be too.
- Its digits may be those of any script, fancy ones such as `𝟎𝟖𝟎𝟑` (but not circled or raised ones) or keycaps, and a minus sign parts them as a dash does.
- Slashes and bullets aren't spacing. So `0803 / 123 / 4567` is three words, and `0803/123/4567` has three parts.
- A number that's typed on two lines is one word, but is printed and billed on two lines.
- A number is made of whole groups of digits, and doesn't begin with the `00` of `17.00` or `17:00`.
- Figures after the comma or colon of a price or a time aren't a phone number if they'd need the start of another price or time.
- A run of figures gets the reading that joins the most words, and then takes the most digits, since a count that's a little short is better than charging twice for an oddly spaced number.
- But if that one reading leaves a digit over, and the run ends with a Nigerian mobile number, that number is taken whole, with any 234 or 00234 before it, even at another number's expense. The figures before it are then read in the same way. So `+971 50 123 4567 080-3123-4567`, whose first number could take in the `080`, has its mobile number taken whole.
- A number shares a word with text that it touches, as in `Tel:0803 123 4567`, but two numbers are always two words. `Ade,0803 123 4567` is two words, but `Ade,+234 803 123 4567` is one, since a comma before `+` or `(` doesn't end a word.

### Print
- A run of spaces is one space. Blank lines and invisible characters, such as a zero-width space or what's left of an emoji, are neither printed nor billed.
- A word or a phone number that's wider than the column starts on a new line, breaks at its own spaces if it has any, and gets no hyphen. A word that holds a number, such as `Tel:0803 123 4567`, breaks beside the number first. An opening bracket that touches a number stays with it.
- A tone mark that Unicode can't join to its letter takes no room. So `ẹ́` is as wide as `ẹ`, and a font that lists one has listed both.
- An accented letter that the font doesn't list is as wide as its plain letter. Any other unlisted character, or one that's wider than the column, is refused for print but allowed on the site.
- Bold type takes in any lone punctuation after the last bold word, as in `*** SALE ***`, up to the next word or typed line break.
- Each flag gives the saving for one line, so the savings don't add up past the minimum.

### Bills
- Asking for more bold words than the ad has makes it all bold, and only its real words are charged.
- A photo has a flat price, and takes none of the billed lines.
- The card's rates include VAT.
- Names of regions, areas and columns have to match the rate card exactly.
- A date that's given twice is one run, and a quote may be for past dates.
- The site and the sheet count their runs apart. Runs needn't be consecutive to earn a discount.
- A discount is on all of a run's charges, and the price is then rounded down to the kobo.

### Orders
- A run's last day is by the card that's given, so a shorter notice can open a run again. An ad that's exactly the last one sent leaves that run alone. Any other change, or a stop, treats it as open.
- Closed runs stay, whether the ad lists them or not. Leaving out the site or the sheet cancels its open runs.
- The site and the sheet each number their runs in date order, counting closed ones and not cancelled ones. A statement lists a cancelled run with the number and price that it had.
- A run's text is the same if only the way that its accents were typed differs. Its regions are the same if they have the same names, in any order and however often. Other names for the same areas are a change.
- A missed run is told each time that an ad misses it, even if it's the same ad again.
- An online run that would overlap another is refused, with each taken at its own length.
- A change or a stop that costs nothing records no payment, but no later one can be dated before it.
- Cutting a line rewords the ad, so every open run would be priced anew, on the site too. A flag's saving allows for that, taking the words to be as many as before. So it counts the kept runs, and what they'd lose or gain by a change of rates or of `most_parts`. If that leaves no saving, nothing is flagged.
- Open runs are shown together just if all that the order records of them is the same, apart from their dates, numbers and discounts. That means their text, regions, extras, column, word count, preview (with its widths), minimum, length and charges, with the areas listed in the same order.
- `--stop` needs `--order`, and it's a usage error to name an ad with it.
