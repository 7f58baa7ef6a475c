# Classified ad pricing

A Stet library, and a small command, that price a classified ad in naira for a site and its weekly printed sheet. The site charges by the word, and the sheet by the wrapped line. Both add bold type, photos, featured placement and a fee for each area, and then take off repeat discounts. A quote has a line-by-line preview, and flags short final lines that cost a full line.

## The command

    stet build
    tmp/main demo/card.json demo/ad.json
    tmp/main demo/card.json --json < demo/ad.json

The first run prints [demo/quote.txt](demo/quote.txt). Its preview marks bold type with `**`:

    1 | **TO LET:** Newly built 3-bedroom
    2 | flat in Ìkẹjà GRA, with borehole,
    3 | prepaid meter and parking for
    4 | two cars.
    5 | ₦2,500,000 a year. Call Adé on
    6 | 0803 123 4567.

    Line 4 is short but costs a full line. One line fewer saves ₦855.00.

It exits with 1 if the ad is refused, 2 if an input can't be read, and 3 if output was lost.

## The library

The package in classifieds/ has one call, `classifieds.quote(card, ad)`, which returns a `Quote` or fails with a `Refusal`. It reads no files and no clock. [demo/goat.stet](demo/goat.stet) is a whole program to start from:

    stet build demo/goat.stet -o tmp/goat
    tmp/goat

A rate card and an ad can be built in code or read from JSON, as [demo/card.json](demo/card.json) (whose rates are made up) and [demo/ad.json](demo/ad.json) are. Every rate is for one run.

| In the rate card | Meaning |
|-|-|
| `coverage` | `areas` have fees. `regions` are named lists of areas, and may overlap |
| `run_days`, `issue_day` | How long an online run lasts, and the day that the sheet comes out |
| `per_word`, `minimum_words` | The site's rate, and the fewest words billed (0 by default) |
| `columns` | Each one's `width`, `per_line` rate and `minimum_lines` (1 by default) |
| `fonts` | Regular and bold widths, in the columns' unit. Each key lists characters of one width |
| `short_line_percent` | A final line is short if it fills no more of its column than this (25 by default) |
| `extras` | The price of a `bold_word`, a `photo` and being `featured` |
| `discounts` | Optional. Each takes `percent` off run number `from_run` and every later run |

| In the ad | Meaning |
|-|-|
| `text` | The wording. A line break starts a new printed line |
| `regions` | Names of regions or areas |
| `online`, `print` | One or both. Each has `dates`, and `print` has a `column` |
| `extras` | Optional, in each of those: how many opening `bold_words`, how many `photos`, and `featured` |

[NOTES.md](NOTES.md) has the finer rules, and the questions that are open.

## What's proved

These hold for every quote that the library returns ([classifieds/proved.stet](classifieds/proved.stet)):

- The lines billed are those in the preview, or the booked column's minimum if that's more, at that column's rate.
- The preview has all of the ad's characters, in order, and no others. That leaves aside whitespace and invisible format characters, and takes accents as composed (NFC).
- The width worked out for each line is within the column's. That it's the width of the line's text is only tested.
- Each bill has one fee for each area that the chosen regions reach, and none for any other. That the amount is the card's is only tested.
- A run costs the sum of its charges less the discount shown, which never makes it dearer or negative. The total is the sum of the runs, and covers the site or the sheet only if it was booked.
- A flagged line is short, is marked as a paragraph's last, and is in an ad that's over the minimum. That all such lines are flagged, and the saving, are only tested.

## What's only tested

- That a phone number is one word however it's spaced, and the rest of the word count.
- Where lines break, and the spaces between words.
- The charges for words and extras, the dates of runs, and which discount a run gets.
- That good ads are quoted, bad ones are refused, and none causes a panic.
- The command's text and JSON.

A rate card's own rules, such as that no price is negative, are checked at run time. JSON that breaks one is refused, and code that builds such a card panics.
