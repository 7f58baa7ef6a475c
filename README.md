# Classified ad pricing

A Stet library, and a small command, that price a classified ad in naira for a site and its weekly printed sheet. The site charges by the word, and the sheet by the wrapped line. Both add bold type, photos, featured placement and a fee for each area, and then take off repeat discounts. A quote has a line-by-line preview, and flags short final lines that cost a full line. An ad can then be booked as an order, and changed, renewed or stopped.

## The command

    stet build
    tmp/main demo/card.json demo/ad.json
    tmp/main demo/card.json --json < demo/ad.json

The first run prints [demo/quote.txt](demo/quote.txt). Its preview marks bold type with `**`:

    1 | **TO LET:** Newly built 3-bedroom
    2 | flat in Ìkẹjà GRA, with borehole,
    3 | prepaid meter and parking for
    4 | two cars.
    5 | ₦2,500,000 a year. Call Adé on
    6 | 0803 123 4567.

    Line 4 is short but costs a full line. One line fewer saves ₦855.00.

It exits with 1 if the ad, change or stop is refused, 2 for a usage error or an input that can't be read, and 3 if output was lost.

## Orders

`--on DAY` books the ad. It prints a statement, or with `--json` the order, which you keep:

    tmp/main demo/card.json demo/ad.json --on 2027-01-06
    tmp/main demo/card.json demo/ad.json --on 2027-01-06 --json > tmp/booked.json

That statement ends `TO PAY ₦15,163.75`, as the quote does. To change the order, give it with the ad that's now wanted. [demo/renewal.json](demo/renewal.json) is the same ad for the next two weeks:

    tmp/main demo/card.json demo/renewal.json --on 2027-01-20 --order tmp/booked.json
    tmp/main demo/card.json demo/renewal.json --on 2027-01-20 --order tmp/booked.json --json > tmp/renewed.json

They're runs 3 and 4, so it ends `TO PAY ₦13,502.50`. A statement lists the runs, and shows the charges and previews of the open ones. A stop cancels all of those, so it has none to show:

    tmp/main demo/card.json --on 2027-01-25 --order tmp/renewed.json --stop

That prints:

    ONLINE

    Run 1  2027-01-08  closed              ₦3,575.00
    Run 2  2027-01-15  closed     15% off  ₦3,038.75
    Run 3  2027-01-22  closed     15% off  ₦3,038.75
    Run 4  2027-01-29  cancelled  15% off  ₦3,038.75

    PRINT

    Run 1  2027-01-08  closed              ₦4,500.00
    Run 2  2027-01-15  closed     10% off  ₦4,050.00
    Run 3  2027-01-22  closed     10% off  ₦4,050.00
    Run 4  2027-01-29  cancelled  25% off  ₦3,375.00

    TOTAL ₦22,252.50
    PAID BEFORE ₦28,666.25
    REFUND ₦6,413.75

A run is open until its date less the card's `notice_days`, and after that it can't be added, changed or refunded. An online run that the order already has is also closed from its own date on, whatever the notice. With no notice, one can still be added on its own date. The ad's open dates replace the order's open runs, so list every one that's still wanted. A run that's as before keeps its charges, even if the card has changed.

A change that comes too late for a run is still accepted. Under the site's or the sheet's list of runs, the statement then has a line for each run that it misses, in date order:

    TOO LATE: run 1, of 2027-01-08, has closed and stays as it was.

A change misses a run that's closed, whose date the ad lists there, whose text, regions, extras or column differ from the ad's, and that isn't over. A sheet is over after its date, and an online run after its own last day of showing. With `--json` these lines go to standard error, the site's first.

The command never writes to the order's file. Save the new order under another name, since the shell would empty the old one before it's read.

## The library

The package in classifieds/ has four calls, each of which may fail with a `Refusal`. It reads no files and no clock.

| Call | Returns |
|-|-|
| `classifieds.quote(card, ad)` | A `Quote` |
| `classifieds.book(card, ad, today)` | A `Statement`, whose `order` is the one to keep and whose `due` is what's to pay or refund |
| `classifieds.change(card, order, ad, today)` | The same. Its `online.missed` and `print.missed` are the runs that the change came too late for |
| `classifieds.stop(card, order, today)` | The same, with no missed runs |

An `Order` can be saved as JSON, and reading one that doesn't add up fails. [demo/goat.stet](demo/goat.stet) is a whole program to start from:

    stet build demo/goat.stet -o tmp/goat
    tmp/goat

A rate card and an ad can be built in code or read from JSON, as [demo/card.json](demo/card.json) (whose rates are made up) and [demo/ad.json](demo/ad.json) are. Every rate is for one run.

| In the rate card | Meaning |
|-|-|
| `coverage` | `areas` have fees. `regions` are named lists of one or more areas, and may overlap |
| `run_days`, `issue_day` | How long an online run lasts, and the day that the sheet comes out |
| `notice_days` | For the site and for the sheet, how many days before its date a run can last be booked, changed or stopped (0 by default). An online run is never changed or stopped on its own date |
| `per_word`, `minimum_words` | The site's rate, and the fewest words billed (0 by default) |
| `most_parts` | Optional, and 1 or more. On the site, a word with more parts than this is [charged for each](#words-that-are-strung-together) |
| `columns` | Each one's `width`, `per_line` rate and `minimum_lines` (1 by default) |
| `fonts` | Regular and bold widths, in the columns' unit. Each key lists characters of one width |
| `short_line_percent` | A final line is short if it fills no more of its column than this (25 by default) |
| `extras` | The price of a `bold_word`, a `photo` and being `featured` |
| `discounts` | Optional. Each takes `percent` off run number `from_run` and every later run |

| In the ad | Meaning |
|-|-|
| `text` | The wording. A line break starts a new printed line |
| `regions` | Names of regions or areas |
| `online`, `print` | One or both. Each has `dates`, and `print` has a `column` |
| `extras` | Optional, in each of those: how many opening `bold_words`, how many `photos`, and `featured` |

[NOTES.md](NOTES.md) has the finer rules.

## Words and phone numbers

Whitespace parts words, and so does a comma before a letter, a digit or `₦`, unless it's between two digits. So `fridge,freezer,cooker` is three words and `₦1,500,000` is one. Words that are joined by other signs count as one, as in `A/C` and `3-bedroom`, unless the site charges for their parts (see below).

A phone number is one word however it's spaced. A Nigerian mobile number that ends a run of figures, as in `Open 08.00 - 17.00 0803 123 4567`, is taken whole, unless the whole run reads as phone numbers.

A run of figures ends before a price or a time, for the count, parts, bold type and wrapping alike. So `+971 50 123 4567. 2,500,000` is a number and a price.

- A price begins with a group of one to three digits, a comma, and a group of just three digits.
- A time begins with a group of one or two digits, a colon, and a group of just two digits.
- The run doesn't end there if that first group completes a Nigerian mobile number, as in `0803 1234 567,100% genuine`, or if a phone number begins straight after the comma or colon, as in `0201 2345 678,080 3123 4567`.

Other figures, such as `9am` and `10.30am`, can still be misread, and a comma and a space before them prevent it. `Auction 09-01-2027 9am` counts as two words, and `0802 070 1234 2015` is read as `0802` and the mobile number `070 1234 2015`. `Auction 09-01-2027, 9am` and `0802 070 1234, 2015` are read as they're meant. The rule itself can misread too: `09-01-2027 250,000` has the digits of a mobile number up to its comma, and the landline in `0201 2345 678,100% genuine` loses its last group to a price.

## Words that are strung together

If the site's rates give `most_parts`, a word with more parts than that counts on the site as one word for each part. The site bills that count, or its minimum if that's more, and shows it in quotes, statements and orders. In a quote's JSON it's the `words` under `online`, while the `words` at the top counts each word once. Print is unchanged, and a strung word is still one bold word.

A part is an unbroken stretch of letters and digits, with their accents and tone marks. Invisible characters don't end a part. Nor does a comma or a full stop between two digits, or an apostrophe (`'` or `’`) between two letters. Anything else does, unless it's inside figures that could be read as a phone number, whichever reading wins, since a number is one word however it's spaced.

A long web or email address is charged by its parts too. By the demo card, whose `most_parts` is 4:

| Text | Parts | Words on the site |
|-|-|-|
| `3-bedroom` | 2 | 1 |
| `Ade's.car.₦1,500,000.50.only` | 4 | 1 |
| `Selling.my.fridge.and.freezer` | 5 | 5 |
| `www.shop.com.ng` | 4 | 1 |
| `www.shop.com.ng/flats` | 5 | 5 |
| `ade.bello@shop.com.ng` | 5 | 5 |
| `+234 (0) 803 123 4567` | 1 | 1 |
| `Fat.goat.call.Ade.0803-123-4567` | 5 | 5 |

An order's closed and kept runs keep their counts and charges when `most_parts` changes.

## What's proved

These hold for every rate card and ad, whenever the library returns a quote or a refusal ([classifieds/proved.stet](classifieds/proved.stet)). Only the last group is about orders. They take the text with its accents composed (NFC), and rely on Stet's Unicode tables and calendar.

**Words**
- The count is of the words that have a letter or a digit. Whitespace parts words, except inside what's taken for a phone number. A comma parts them just as is said above, whatever invisible characters are beside it. So a letter after a comma begins a word that's counted, with or without a space.

**Parts** ([classifieds/part_rules.stet](classifieds/part_rules.stet))
- The site counts a word with more than `most_parts` parts once for each part, and any other word once. Without `most_parts`, it counts every word once.
- Parts end just as is said above. No sign or space ends one inside figures that could be read as a phone number, whichever reading wins. A word that begins among those figures is still counted.
- `most_parts` never lowers the count. An ad that's quoted with it and without it has the same print preview, the same print price and the same charge for bold words.

**Phone numbers** ([classifieds/phone_rules.stet](classifieds/phone_rules.stet))

Spacing means whitespace, dashes, dots and round brackets. A run of figures is digits with only spacing between them, up to any price or time that ends it.
- A phone number is one word and one part however it's spaced, though it may share them with text that it touches. This is proved for a number that's a whole run of figures, unless it begins with the zeros of a time such as 18:00.
- A Nigerian mobile number that ends a longer run is never split between words or parts, unless the whole run can be read as phone numbers.
- No number takes in the start of a price or a time, but for the two exceptions above. Outside those, a price or a time that follows whitespace begins a word.
- Whatever is taken for a number has the digits of one, and no word holds two that were found.

Nothing proves that any other run of figures is read as it's meant, and some aren't. A number can be split between words or lines. A date or a time can be taken for a number, which joins two words into one that has the parts of both. So a misreading can raise the price as well as lower it.

**Print**
- The lines billed are those in the preview, or the booked column's minimum if that's more, at that column's rate. No line is blank.
- The preview has all of the ad's characters, in order, and no others, apart from whitespace and invisible characters.
- A run of spaces is printed as one space, or a line ends there, and no space is added. A line break between two pieces of text ends a line and its paragraph, even inside a phone number.
- Each line's width is that of its text in the card's fonts, with the characters that it marks as bold in the bold one, and it fits the column. Finding the plain letter under an unlisted accented one is only tested.
- The flagged lines are exactly the short ones that end a paragraph, or none if one line fewer would save nothing. Each flag's saving is what one line fewer would take off the total.

**Bills**
- Words, bold words, photos and featured placement are charged in the right quantities, at the card's rates for the site or the sheet.
- Each bill has one fee for each area that the chosen regions reach, and none for any other. It's the card's fee for the site or the sheet. A quoted ad reaches at least one area.
- Each date that was asked for is one run, in order, and there are no others. Every print run is on the sheet's day, and no two online runs overlap.
- A run gets the largest discount that it has reached. It costs the sum of its charges less that discount, which never makes it dearer or negative, and it never costs more than the run before.
- The total is the sum of the runs, and covers the site or the sheet just if it was booked.

**Refusals**
- An ad is refused only for a fault that it really has ([classifieds/faults.stet](classifieds/faults.stet)), so a good ad is never refused. "Too large" is only proved to mean that the price would pass about ₦92 million billion with no discount, a run for every date listed and a line for every character.
- An ad with no booking, word, region or date, or with an unknown region or column, is never quoted.

**Orders** ([classifieds/proved_orders.stet](classifieds/proved_orders.stet))
- In every order that's made or read, the payments less the refunds are exactly the prices of its runs, and each price is the run's charges less its discount. The runs are numbered in date order. No two in the sheet have the same date, and no two online overlap.
- Every printed run bills exactly the lines in its preview, or its minimum if that's more. No run has two fees for one area.
- What's to pay or refund is the new total less the old, and it's all that's added to the payments or refunds. A first booking costs what its quote does.
- A run that's closed by the given card is never altered or refunded, and nor is an online run from its own date on, by any card. No run is added after its last day. A stop leaves no open run.
- Sending the last ad again, if it's accepted, changes no run and costs nothing, on any day and by any card.
- After any other ad, each of its dates has a run, and every open run is on one of its dates.
- An open run that's as before keeps its charges, word count, preview and length, and its discount unless its number changes. Any other open run has the charges, word count, preview and length of the ad's quote, and the discount that its number has reached. "As before" means the same date, text, regions, extras and column. Recording and comparing the last four is only tested.
- A change's missed runs are exactly those that are described above, in date order, and a stop has none. Which text, regions, extras and column count as the same is only tested, and so is printing the lines.
- A change or a stop that's dated before the order's last booking, change or stop is always refused. A stop is refused for nothing else.
- If the given card would quote an ad, booking it or changing to it is only refused for being backdated, for a date that isn't a run and is past its last day, for an overlap that it really has, or as too large. When it's too large is only tested. That quote covers all of the ad's dates, so a new card can refuse an ad for runs that are already booked.

These show that an order adds up, and not that it's genuine or the latest. An old copy, or one that was edited and still adds up, is accepted and can be refunded.

## What's only tested

- The rest of how a run of figures is read: which reading wins, that a closing mobile number takes in its 234 or 00234, and how the figures before it are read.
- That leaving out the space after a comma between two words of letters leaves the rest of the count alone.
- Which unusual signs, such as keycaps, minus signs and full-width brackets, can be part of a number.
- Where lines break: that each takes all the words that fit, and that a word or a number is only broken if it's wider than the column. The proofs would allow a break anywhere.
- Which words are set in bold, and which accents can't be parted from their letter. A refusal for a character's width depends on both.
- A statement's list of runs, how it groups them, and its flags and savings. These and the rules above are tried against a plain model, and the savings against really cutting the line.
- That a saved order reads back as it was.
- That every call ends, and none panics.
- The wording of refusals, and the command's text and JSON.

A rate card's own rules, such as that no price is negative, are checked at run time. JSON that breaks one is refused, and code that builds such a card panics.
