# Reviews

## 2027-01-08, at fca8244

Two bugs were found. Both overcharge on the site, without warning, and only by a card that has `most_parts`.

Each ad in the tables is by demo/card.json, online only, on 2027-01-08, in Lagos, with no extras. Its text is the ten words `Auction of clean used office chairs and tables in Ikeja`, a space, and then the ending that's shown.

### Bug 1: a date and a time, which are two words, are billed as five

| Ending | Right | The program |
|-|-|-|
| `Date:09-01-2027 9:00am-5:00pm` | 12 words, ₦800.00, at most | **15 words, ₦875.00** |
| The same, with a line break for its space | 12 words, ₦800.00, at most | **15 words, ₦875.00** |
| `Tel:+971501234567 9:00am-5:00pm` | 12 words, ₦800.00, at most | **15 words, ₦875.00** |
| `Date:16-01-2027 9:00am-5:00pm`, to compare | 12 words, ₦800.00 | 12 words, ₦800.00 |

Neither word has more than four parts, and the date and the time each count as one when they stand alone. NOTES.md lets a date be misread as a phone number, but for a count that's "a little short", and README.md said that it "is then counted short". So 11 would be fair, but nothing allows 15. Booking the first ad charges ₦875.00 too.

### Bug 2: a phone number before another figure costs more for its dashes

| Ending | Right | The program |
|-|-|-|
| `Call/WhatsApp:+234-802-070-1234 2015` | 12 words, ₦800.00, at most | **15 words, ₦875.00** |
| `Call/WhatsApp:+2348020701234 2015`, to compare | 12 words, ₦800.00 | 12 words, ₦800.00 |
| `Call/WhatsApp:+234-802-170-1234 2015`, to compare | 12 words, ₦800.00 | 12 words, ₦800.00 |

SPEC.md says that a number is one word however it's spaced, and README.md that no part ends inside figures that could be read as one. NOTES.md does let `070-1234 2015` be taken for the number, but here that splits no word: without `most_parts` the first ad counts as 11. It's rare, and landlines suffer too. On its own, `Call/WhatsApp:234-1-090-4998 10.30am` counts as 5, and as 2 without its dashes.

### For the owner to decide

These follow the written rules, but could hurt someone. Each count is the site's, for just the text that's shown.

- **An order can be forged or used twice.** A ₦750.00 order, edited so that it still added up, was stopped with `REFUND ₦90,750.00`. Stopping the same saved order twice gives its refund twice. So advertisers mustn't hold orders, and the caller must keep only the latest.
- **A longer `run_days` blocks renewals.** Book 01-08 and 01-15 at 7 days, and raise the card's to 14. On 01-07, adding 02-05, or just sending the same ad, is refused with "the online run from 2027-01-08 is still showing on 2027-01-15", though that run would be kept at 7 days.
- **A comma before `+` now costs money.** `www.shop.com.ng,+234 803 123 4567` counts as 5, and `www.shop.com.ng,0803 123 4567` as 2.
- **Ordinary hours and dates are charged as strung words.** `Mon-Fri:8:00am-5:00pm` and `08/01/2027-15/01/2027` each count as 6.
- **A number beside other figures can still be split.** `+234 (0) 802 070 1234 2015` counts as 4, and `+2348020701234 2015` as 2. In the single column, with one bold word, `Open daily 08.00 - 17.00 0803 123 4567 7 days` ends a line after `0803`.
- **Some ways to write a number aren't taken for one.** `+234 [0] 803 123 4567` and `+234/0/803/123/4567` each count as 5.
- **The word rate can still be dodged.** `a'b'c'd'e'f` counts as 1, and `a.b.c.d e.f.g.h` as 2. `aꞏbꞏcꞏdꞏeꞏf` counts as 1, since its dots (U+A78F) are letters to Unicode. Words in circled or boxed letters, such as `ⓢⓐⓛⓔ` and `🆂🅰🅻🅴`, are free.

### What else was tried

All of this went through the built command, and found nothing more.

- 3,000 random texts against a separate model of parts and line breaks, and 6,000 phone numbers, spaced and unspaced, among prices, dates and hours.
- 500 histories of eight bookings, changes and stops, with the card changing at each, against a separate model of orders.
- Cards and ads with odd or huge numbers, repeated keys, bad dates, and the years 0 and 9999.
- Orders that were cut short, doubled, empty, reached through a link or piped from one run to the next, and output to a full disk.
- 18 awkward texts of 200,000 repeats (each took 0.2 s at most), an order of 20,000 runs, and one of 431 MB (2 s to book and change).

## 2027-01-08, again, at 351c1b0

This review looked mostly at print and at statements. It found two bugs, of which the second is cosmetic. Everything is by demo/card.json and in Lagos, unless it says otherwise, and dates are in 2027.

### Bug 3: a price after a phone number is printed in two pieces, and costs an extra line

Each ad is in print only, in the single column, on 01-08, with no extras. Its text is three typed lines: `TO LET: 2-bedroom flat in Ikeja`, `Borehole and prepaid meter`, and the one that's shown. ⏎ marks the end of a printed line.

| Third line | Right | The program |
|-|-|-|
| `Call +971 50 123 4567. 2,500,000/annum` | `Call +971 50 123 4567.` ⏎ `2,500,000/annum`, ₦2,800.00 | `Call` ⏎ `+971 50 123 4567. 2` ⏎ `,500,000/annum`, **₦3,250.00** |
| `Call 0700 732 6850. 2,500,000/annum` | `Call 0700 732 6850.` ⏎ `2,500,000/annum`, ₦2,800.00 | `Call` ⏎ `0700 732 6850. 2` ⏎ `,500,000/annum`, **₦3,250.00** |
| `Viewing:09-01-2027 9:00am-5:00pm` | `Viewing:09-01-2027` ⏎ `9:00am-5:00pm`, ₦2,800.00 | `Viewing:09-01-2027 9` ⏎ `:00am-5:00pm`, ₦2,800.00 |
| `Call 0803 732 6850. 2,500,000/annum`, to compare | `Call 0803 732 6850.` ⏎ `2,500,000/annum`, ₦2,800.00 | The same |

NOTES.md says that a word is broken only if it's wider than the column, and `2,500,000/annum` fills little more than half of it. Readers would take the rent for 500,000. README.md does warn that figures can be misread as a number, and these readings follow NOTES.md, but no owner would want a price printed this way. No line is flagged. It happens without `most_parts` too, and did before the last ticket. Numbers that begin 0800, +27 and +86 do the same.

### Bug 4: a statement shows the same charges twice

Book `Goat for sale. Call 0803 123 4567` on 01-06, online for 01-15 and 01-22, with the site's `notice_days` at 5. On 01-12, change `Goat` to `Ram`. That day, send the same ad again by the demo card.

The statement should have one block, headed `Runs 1, 2:`, since NOTES.md shows open runs together "if they have the same charges, word count, preview, minimum and length". It has two, `Run 1:` and `Run 2:`, that are otherwise identical. Renewing a Greater Lagos ad, by a card that only lists its areas in another order, gives two blocks as well. The money is right.

### For the owner to decide

These follow the written rules, but could hurt someone.

- **The site can be had for nothing.** With no `notice_days`, which is the default and the demo's, a run can be stopped for a full refund on the day that it's showing. A featured ad was booked and stopped on each of seven days running, and cost ₦0.00.
- **A correction that's too late isn't refused.** Book the sheet of 01-08, and on 01-07 correct the phone number. It exits with 0 and `NOTHING TO PAY`. Only the word `closed` hints that the old number will be printed.
- **An edit that changes nothing loses the old rate.** Book the goat ad in Greater Lagos for the sheets of 01-15 and 01-22, and raise the line to ₦500. Adding a space at the text's end, or the region Lagos, which it already reaches, gives `TO PAY ₦285.00`.
- **A mistyped year locks an order.** The same ad, sent `--on 2072-01-07`, is accepted. The order that it returns can't be changed or stopped until 2072, so only an older copy can undo that.
- **A new `issue_day` blocks online renewals too.** If the ad still lists a closed sheet of Friday 01-08, it's refused with "there's no sheet on 2027-01-08: it comes out every Saturday".
- **Typed stars look like bold type.** `**SALE** now` with no bold has the same text preview as `SALE now` with one bold word.
- **A stray tone mark costs a line.** U+0301, alone on a typed line, is billed ₦450.00.
- **A plus sign makes a list of figures one word.** `Sizes 36 + 38 40 42 44 46 48 50` counts as 3, and not 9.

### What else was tried

None of this found anything more.

- 3,000 ads against a separate model of bold type, widths, wrapping, flags, savings, overlapping regions and tied discounts. Each text preview and total was compared with the JSON.
- The same ads booked without `most_parts` by the build from before the last ticket (891086e). The orders were byte for byte the same. They opened with their keys reordered, and kept their runs when the ad's accents were retyped and its regions repeated.
- Orders whose text was every Unicode character, or another order, saved and read back.
- Orders booked, renewed and stopped by cards with widths, minimums and days up to 2⁶³ − 1.
- A caller of the library that made 20,000 quotes and renewed an order weekly for ten years, saving it and trying a stop each week (0.5 s).
- Texts of 400,000 unsorted accents, flags or joined emoji, and a year's order across 9,000 areas in 40 overlapping regions (0.4 s at most).
