# Classified ad pricing

This program works out what a classified ad costs, in naira, for a Nigerian business that sells ads on a website and in a weekly printed sheet. It's a Stet library, with a small command that drives it.

The business supplies a rate card, and the advertiser supplies the ad. The site charges by the word, and the sheet by the printed line. Both add bold type, photos, featured placement and a fee for each area, and then take off a discount for repeats. Each appearance of the ad, on the site or in one issue of the sheet, is called a run.

An ad is first [quoted](#quoting-an-ad), and can then be booked as an [order](#orders). Before you rely on either, read the [known limits](#known-limits) and [what's proved](#whats-proved-and-whats-only-tested).

## Quoting an ad

This ad is in [demo/ad.json](demo/ad.json). It asks for two runs on the site and two in the sheet:

    {
      "text": "TO LET: Newly built 3-bedroom flat in Ìkẹjà GRA, with borehole, prepaid meter and parking for two cars.\n₦2,500,000 a year. Call Adé on 0803 123 4567.",
      "regions": ["Greater Lagos", "Lagos", "Oyo"],
      "online": {
        "dates": ["2027-01-08", "2027-01-15"],
        "extras": {"photos": 4, "featured": true}
      },
      "print": {
        "column": "single",
        "dates": ["2027-01-08", "2027-01-15"],
        "extras": {"bold_words": 2}
      }
    }

To quote it by the made-up rates in [demo/card.json](demo/card.json), run these commands from the project's top folder:

    stet build
    tmp/main demo/card.json demo/ad.json

The second one prints the quote:

    ONLINE: 25 words (minimum 10), 7 days a run

    Words         25 × ₦25.00    ₦625.00
    Photos        4 × ₦150.00    ₦600.00
    Featured    1 × ₦1,500.00  ₦1,500.00
    Lagos                        ₦500.00
    Ogun                         ₦150.00
    Oyo                          ₦200.00
    One run                    ₦3,575.00

    2027-01-08                 ₦3,575.00
    2027-01-15        15% off  ₦3,038.75
    All runs                   ₦6,613.75

    PRINT: 6 lines (minimum 3)

    1 | **TO LET:** Newly built 3-bedroom
    2 | flat in Ìkẹjà GRA, with borehole,
    3 | prepaid meter and parking for
    4 | two cars.
    5 | ₦2,500,000 a year. Call Adé on
    6 | 0803 123 4567.

    Line 4 is short but costs a full line. One line fewer saves ₦855.00.

    Lines       6 × ₦450.00  ₦2,700.00
    Bold words   2 × ₦50.00    ₦100.00
    Lagos                    ₦1,000.00
    Ogun                       ₦300.00
    Oyo                        ₦400.00
    One run                  ₦4,500.00

    2027-01-08               ₦4,500.00
    2027-01-15      10% off  ₦4,050.00
    All runs                 ₦8,550.00

    TOTAL ₦15,163.75

The numbered lines are a preview of the printed ad, with `**` around its bold type. Line 4 is flagged because it's a short line at the end of a paragraph. Lagos is charged only once, although the ad names both it and Greater Lagos.

Add `--json` to get the quote as JSON. If you name no ad, the command reads one from standard input:

    tmp/main demo/card.json --json < demo/ad.json

The command exits with 1 if what you ask for is refused, with 2 for a usage error or an input that can't be read, and with 3 if its output was lost.

### What an ad and a rate card hold

| In the ad | Meaning |
|-|-|
| `text` | The wording. A line break starts a new printed line |
| `regions` | Names of regions or areas |
| `online`, `print` | One or both. Each has `dates`, and `print` has a `column` |
| `extras` | Optional, in each of those: how many opening `bold_words`, how many `photos`, and `featured` |

Every rate in the card is for one run.

| In the rate card | Meaning |
|-|-|
| `coverage` | `areas` have fees. `regions` are named lists of one or more areas, and may overlap |
| `run_days`, `issue_day` | How long an online run lasts, and the day that the sheet comes out |
| `notice_days` | For the site and for the sheet, how many days before its date a run can last be booked, changed or stopped (0 by default). An online run is never changed or stopped on its own date |
| `per_word`, `minimum_words` | The site's rate, and the fewest words billed (0 by default) |
| `most_parts` | Optional, and 1 or more. On the site, a word with more parts than this is [charged for each](#words-that-are-strung-together) |
| `columns` | Each one's `width`, `per_line` rate and `minimum_lines` (1 by default) |
| `fonts` | Regular and bold widths, in the columns' unit. Each key lists characters of one width |
| `short_line_percent` | A final line is short if it fills no more of its column than this (25 by default) |
| `extras` | The price of a `bold_word`, a `photo` and being `featured` |
| `discounts` | Optional. Each takes `percent` off run number `from_run` and every later run |

## How words are counted

A word is counted if it has a letter or a digit. Whitespace separates words. So does a comma before a letter, a digit or `₦`, unless it's between two digits. That makes `fridge,freezer,cooker` three words and `₦1,500,000` one. No other sign ends a word, so `A/C` and `3-bedroom` are one word each.

### Phone numbers

A phone number is one word however it's spaced, whether with whitespace, dashes, full stops or round brackets.

Digits with only such spacing between them are called a run of figures, and that may hold more than a phone number. A Nigerian mobile number at the end of one, as in `Open 08.00 - 17.00 0803 123 4567`, is taken whole, unless all of the figures read as phone numbers.

A run of figures ends before a price or a time, so `+971 50 123 4567. 2,500,000` is a number and a price. That holds for counting, bold type and wrapping alike.

- A price begins with a group of one to three digits, a comma, and a group of just three digits.
- A time begins with a group of one or two digits, a colon, and a group of just two digits.

There are two exceptions. The figures carry on if that first group completes a Nigerian mobile number, as in `0803 1234 567,100% genuine`. They also carry on if a phone number begins straight after the comma or colon, as in `0201 2345 678,080 3123 4567`.

### Words that are strung together

If the site's rates give `most_parts`, a word with more parts than that counts on the site as one word for each part. By the demo card, whose `most_parts` is 4, these are the counts:

| Text | Parts | Words on the site |
|-|-|-|
| `3-bedroom` | 2 | 1 |
| `Ade's.car.₦1,500,000.50.only` | 4 | 1 |
| `Selling.my.fridge.and.freezer` | 5 | 5 |
| `www.shop.com.ng` | 4 | 1 |
| `www.shop.com.ng/flats` | 5 | 5 |
| `ade.bello@shop.com.ng` | 5 | 5 |
| `+234 (0) 803 123 4567` | 1 | 1 |
| `Fat.goat.call.Ade.0803-123-4567` | 5 | 5 |

A part is an unbroken stretch of letters and digits, with their accents and tone marks. Invisible characters don't end a part. Nor does a comma or a full stop between two digits, or an apostrophe (`'` or `’`) between two letters. Anything else does, unless it's inside figures that could be a phone number, even if they're finally read another way.

The site bills this count, or its minimum if that's more, and shows it in quotes, statements and orders. In a quote's JSON it's the `words` under `online`, while the `words` at the top counts each word once. Parts make no difference in print, and a strung word is one bold word.

## Orders

### Booking

To book an ad, give today's date with `--on`. The command prints a statement, which lists the runs and says what's to pay. With `--json` it prints the order instead, which you keep:

    tmp/main demo/card.json demo/ad.json --on 2027-01-06
    tmp/main demo/card.json demo/ad.json --on 2027-01-06 --json > tmp/booked.json

That statement ends `TO PAY ₦15,163.75`, which is the quote's total.

### Changing and renewing

To change an order, give it with the ad that's now wanted. [demo/renewal.json](demo/renewal.json) is the same ad for the next two weeks:

    tmp/main demo/card.json demo/renewal.json --on 2027-01-20 --order tmp/booked.json
    tmp/main demo/card.json demo/renewal.json --on 2027-01-20 --order tmp/booked.json --json > tmp/renewed.json

The new dates are runs 3 and 4, so that statement ends `TO PAY ₦13,502.50`. The command never writes to the order's file. Save the new order under another name, since the shell would empty the old one before it's read.

A run is open until its [deadline](#deadlines), and closed afterwards. The ad's open dates replace the order's open runs, so list every one that's still wanted. An open run is kept, at its old charges, if its date, text, regions, extras and column are the same. Any other is priced anew by the card that you give.

### Stopping

A stop cancels and refunds all of the open runs:

    tmp/main demo/card.json --on 2027-01-25 --order tmp/renewed.json --stop

It prints this statement. Other statements also show the charges and previews of the open runs.

    ONLINE

    Run 1  2027-01-08  closed              ₦3,575.00
    Run 2  2027-01-15  closed     15% off  ₦3,038.75
    Run 3  2027-01-22  closed     15% off  ₦3,038.75
    Run 4  2027-01-29  cancelled  15% off  ₦3,038.75

    PRINT

    Run 1  2027-01-08  closed              ₦4,500.00
    Run 2  2027-01-15  closed     10% off  ₦4,050.00
    Run 3  2027-01-22  closed     10% off  ₦4,050.00
    Run 4  2027-01-29  cancelled  25% off  ₦3,375.00

    TOTAL ₦22,252.50
    PAID BEFORE ₦28,666.25
    REFUND ₦6,413.75

### Deadlines

A run's last day is its date less the card's `notice_days`. After that day it can't be added. If the order has it already, it's then closed, and can't be changed or refunded. An online run is also closed from its own date on, whatever the notice. So with no notice, one can be added on its own date, and it closes at once.

A change that comes too late for a run is still accepted, and is said to miss that run. Under the site's or the sheet's list of runs, the statement has a line for each missed run, in date order:

    TOO LATE: run 1, of 2027-01-08, has closed and stays as it was.

A closed run is missed if it isn't over yet, and the ad lists its date there with a different text, regions, extras or column. A sheet is over after its date, and an online run after its own last day of showing. With `--json` these lines go to standard error, and the site's come first.

## The library

The package in classifieds/ has four calls, each of which may fail with a `Refusal`. It reads no files and no clock.

| Call | Returns |
|-|-|
| `classifieds.quote(card, ad)` | A `Quote` |
| `classifieds.book(card, ad, today)` | A `Statement`, whose `order` is the one to keep and whose `due` is what's to pay or refund |
| `classifieds.change(card, order, ad, today)` | The same. Its `online.missed` and `print.missed` are the runs that the change came too late for |
| `classifieds.stop(card, order, today)` | The same, with no missed runs |

A rate card and an ad can be built in code or read from JSON. An `Order` can be saved as JSON, and reading one that doesn't add up fails. [demo/goat.stet](demo/goat.stet) is a whole program to start from:

    stet build demo/goat.stet -o tmp/goat
    tmp/goat

[NOTES.md](NOTES.md) has the finer rules.

## Known limits

### Keeping orders

- The caller must keep only the latest order, out of advertisers' hands. An order is checked for adding up, but isn't signed. So an old copy, or one that was edited and still adds up, is accepted and can be refunded.
- A mistyped year in `--on` locks the order until then, since no change or stop can be dated before the last one.

### Changing orders

- The card has to be able to quote all of an ad's dates, even the closed ones. So a new `run_days` or `issue_day` can refuse an ad for runs that are already booked.
- Adding a space to the text, or a region that's already reached, prices the open runs anew.
- A statement can show the same charges twice, for runs that differ only in something that it doesn't show, or in the order of their areas.
- With `--json`, a `TOO LATE` line doesn't name the site or the sheet, and failing to write it doesn't change the exit code.

### Reading figures

- Figures that stand side by side can be misread, and a phone number can then be split between words or lines. `Auction 09-01-2027 9am` counts as two words, and `0802 070 1234 2015` is read as `0802` and the mobile number `070 1234 2015`. A comma and a space prevent it, as in `Auction 09-01-2027, 9am` and `0802 070 1234, 2015`.
- A misreading can raise the price as well as lower it. A date or a time that's taken for a number joins two words into one, which has the parts of both.
- A landline or a foreign number loses a last group that looks like the start of a price. The price wins in `0201 2345 678,100%`, which counts as three words, or as two with a space after its comma.
- The [two exceptions](#phone-numbers) for prices and times apply to any figures that have a number's digits, whichever reading wins. So the price is torn in `09-01-2027 250,000`, which has a mobile number's digits up to its comma. The time is torn in `09-01-2027 9:05 0803 123 4567`, where `05 0803 123` could be an old landline.
- `+234 [0] 803 123 4567` isn't taken for a number, and `36 + 38 40 42 44` is partly taken for one.

### Reading other text

- Apostrophes and circled letters can dodge the word rate. `a'b'c'd'e'f` counts as one word, and `ⓢⓐⓛⓔ` as none.
- Typed stars, as in `**SALE**`, look like bold type in the text preview.

## What's proved and what's only tested

A rule that's proved has been checked by Stet's compiler for every possible rate card, ad and order. One that's only tested has been tried on chosen and random examples. `stet prove --thorough` checks the proofs, and `stet test --thorough --scripts` runs the tests.

These are the main things that are proved:

- The printed lines that are billed are exactly those in the preview, apart from the stated minimum.
- No text is dropped.
- A phone number that stands apart from other figures is one word, however it's spaced.
- No area is charged twice, however the regions overlap.
- An order's payments, less its refunds, always equal the price of its runs.

The proofs cover what the library returns. It's only tested that every call does return, without a panic. The command, its text and JSON, and the wording of refusals are only tested too. The proofs take the text with its accents composed (NFC), and rely on Stet's Unicode tables and calendar.

A rate card's own rules, such as that no price is negative, are checked at run time. JSON that breaks one is refused, and code that builds such a card panics.

The rest of this page gives the details, one subject at a time. The claims themselves are in [proved.stet](classifieds/proved.stet) and [proved_orders.stet](classifieds/proved_orders.stet).

### Counting words

- Words and parts begin and end just as [described above](#how-words-are-counted), given what's taken for a phone number, except that a second number always begins another word. So a letter after a comma begins a counted word, with or without a space. Invisible characters beside a comma make no difference.
- The site counts a word with more than `most_parts` parts once for each part, and any other word once.
- `most_parts` never lowers the count. If an ad is quoted both with it and without it, the print preview, the print price and the charge for bold words are the same.

**Only tested:** Leaving out the space after a comma between two words of letters leaves the rest of the count alone.

### Finding phone numbers

- A number that's a whole run of figures is one word and one part, unless it begins with the zeros of a time such as 18:00. It may share them with text that it touches.
- A Nigerian mobile number that ends a longer run of figures is never split between words or parts, unless all of the figures can be read as phone numbers.
- No sign or space ends a part inside figures that could be a phone number. A word that begins among them is still counted.
- Apart from the two exceptions, no number takes in the start of a price or a time, and a price or a time that follows whitespace begins a word.
- Whatever is taken for a number has the digits of one, and no word holds two that were found.

**Only tested:** The proofs don't say which reading wins in any other run of figures, whether a closing mobile number takes in its 234 or 00234, or how the figures before it are read. Nor do they say which unusual signs, such as keycaps, minus signs and full-width brackets, can be part of a number.

### The printed ad

- The lines billed are those in the preview, or the column's minimum if that's more, at that column's rate. No line is blank.
- The preview has all of the ad's characters, in order, and no others, apart from whitespace and invisible characters.
- Spaces in a row are printed as one, or a line ends there, and no space is added. A line break between two pieces of text ends a line and its paragraph, even inside a phone number.
- Each line fits the column. Its width is that of its text in the card's regular and bold fonts.
- The flagged lines are exactly the short ones that end a paragraph, or none if one line fewer would save nothing. Each flag's saving is what one line fewer would take off the total.

**Only tested:** The proofs would let a line break anywhere. Tests check that each line takes all the words that fit, and that a word or a number is only broken if it's wider than the column. They also check which words are set in bold, which accents stay with their letter, and which plain letter gives an unlisted accented one its width. A refusal for a character's width depends on those.

### Bills

- Words, bold words, photos and featured placement are charged in the right quantities, at the card's rates.
- Each bill has the card's fee once for each area that the ad reaches, and for no other. A quoted ad reaches at least one area.
- Each date that was asked for is one run, in order, and there are no others. Every print run is on the sheet's day, and no two online runs overlap.
- A run costs the sum of its charges, less the largest discount that it has reached. A discount never makes a run dearer or its price negative, and no run in a quote costs more than the one before.
- The total is the sum of the runs, and covers the site or the sheet just if the ad asks for it.

### Refusals

- An ad is refused only for a [fault that it really has](classifieds/faults.stet), so a good ad is never refused.
- An ad is never quoted if it has no booking, word, region or date, or names an unknown region or column. Nor is it if a print date has no issue, or its online runs overlap.
- A change or a stop is always refused if it's dated before the order's last booking, change or stop. A stop is refused for nothing else.
- If the card would quote an ad, a booking or a change is only refused for being backdated, for a new date that's past its last day, for a real overlap, or as too large.

**Only tested:** The proofs don't say just when a price is too large. For a quote, they only show that it would pass about ₦92 million billion with no discount, a run for every date listed and a line for every character.

### Booking, changing and stopping

- In every order that's made or read, the payments less the refunds are exactly the prices of its runs, and each price is the run's charges less its discount.
- Its runs are numbered in date order. No two in the sheet have the same date, and no two online overlap.
- Every printed run bills exactly the lines in its preview, or its minimum if that's more. No run has two fees for one area.
- A first booking costs what its quote does. After that, what's to pay or refund is the new total less the old, and nothing else is added to the payments or refunds.
- A run that's closed by the given card is never altered or refunded, and nor is an online run that has begun, by any card. No run is added after its last day, and a stop leaves no open run.
- Sending the last ad again, if it's accepted, changes no run and costs nothing, on any day and by any card. After any other ad, each of its dates has a run, and every open run is on one of its dates.
- A kept run keeps its charges, word count, preview and length. It keeps its discount too, unless its number changes, and then it gets the given card's. Any other open run has the charges, word count, preview and length of the ad's quote, and the discount that its number has reached.
- A change's missed runs are exactly those [described above](#deadlines), in date order, and a stop has none.

**Only tested:** Whether a run is kept or missed depends on recording and comparing its text, regions, extras and column, and that isn't proved. Nor is it proved that a saved order reads back as it was. A statement's list of runs, its groups and its flags are tried against a plain model, and its savings against really cutting the line.
