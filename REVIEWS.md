# Reviews

## 2027-01-08, at fca8244

Two bugs were found. Both overcharge on the site, without warning, and only by a card that has `most_parts`.

Each ad in the tables is by demo/card.json, online only, on 2027-01-08, in Lagos, with no extras. Its text is the ten words `Auction of clean used office chairs and tables in Ikeja`, a space, and then the ending that's shown.

### Bug 1: a date and a time, which are two words, are billed as five

| Ending | Right | The program |
|-|-|-|
| `Date:09-01-2027 9:00am-5:00pm` | 12 words, ₦800.00, at most | **15 words, ₦875.00** |
| The same, with a line break for its space | 12 words, ₦800.00, at most | **15 words, ₦875.00** |
| `Tel:+971501234567 9:00am-5:00pm` | 12 words, ₦800.00, at most | **15 words, ₦875.00** |
| `Date:16-01-2027 9:00am-5:00pm`, to compare | 12 words, ₦800.00 | 12 words, ₦800.00 |

Neither word has more than four parts, and the date and the time each count as one when they stand alone. NOTES.md lets a date be misread as a phone number, but for a count that's "a little short", and README.md said that it "is then counted short". So 11 would be fair, but nothing allows 15. Booking the first ad charges ₦875.00 too.

### Bug 2: a phone number before another figure costs more for its dashes

| Ending | Right | The program |
|-|-|-|
| `Call/WhatsApp:+234-802-070-1234 2015` | 12 words, ₦800.00, at most | **15 words, ₦875.00** |
| `Call/WhatsApp:+2348020701234 2015`, to compare | 12 words, ₦800.00 | 12 words, ₦800.00 |
| `Call/WhatsApp:+234-802-170-1234 2015`, to compare | 12 words, ₦800.00 | 12 words, ₦800.00 |

SPEC.md says that a number is one word however it's spaced, and README.md that no part ends inside figures that could be read as one. NOTES.md does let `070-1234 2015` be taken for the number, but here that splits no word: without `most_parts` the first ad counts as 11. It's rare, and landlines suffer too. On its own, `Call/WhatsApp:234-1-090-4998 10.30am` counts as 5, and as 2 without its dashes.

### For the owner to decide

These follow the written rules, but could hurt someone. Each count is the site's, for just the text that's shown.

- **An order can be forged or used twice.** A ₦750.00 order, edited so that it still added up, was stopped with `REFUND ₦90,750.00`. Stopping the same saved order twice gives its refund twice. So advertisers mustn't hold orders, and the caller must keep only the latest.
- **A longer `run_days` blocks renewals.** Book 01-08 and 01-15 at 7 days, and raise the card's to 14. On 01-07, adding 02-05, or just sending the same ad, is refused with "the online run from 2027-01-08 is still showing on 2027-01-15", though that run would be kept at 7 days.
- **A comma before `+` now costs money.** `www.shop.com.ng,+234 803 123 4567` counts as 5, and `www.shop.com.ng,0803 123 4567` as 2.
- **Ordinary hours and dates are charged as strung words.** `Mon-Fri:8:00am-5:00pm` and `08/01/2027-15/01/2027` each count as 6.
- **A number beside other figures can still be split.** `+234 (0) 802 070 1234 2015` counts as 4, and `+2348020701234 2015` as 2. In the single column, with one bold word, `Open daily 08.00 - 17.00 0803 123 4567 7 days` ends a line after `0803`.
- **Some ways to write a number aren't taken for one.** `+234 [0] 803 123 4567` and `+234/0/803/123/4567` each count as 5.
- **The word rate can still be dodged.** `a'b'c'd'e'f` counts as 1, and `a.b.c.d e.f.g.h` as 2. `aꞏbꞏcꞏdꞏeꞏf` counts as 1, since its dots (U+A78F) are letters to Unicode. Words in circled or boxed letters, such as `ⓢⓐⓛⓔ` and `🆂🅰🅻🅴`, are free.

### What else was tried

All of this went through the built command, and found nothing more.

- 3,000 random texts against a separate model of parts and line breaks, and 6,000 phone numbers, spaced and unspaced, among prices, dates and hours.
- 500 histories of eight bookings, changes and stops, with the card changing at each, against a separate model of orders.
- Cards and ads with odd or huge numbers, repeated keys, bad dates, and the years 0 and 9999.
- Orders that were cut short, doubled, empty, reached through a link or piped from one run to the next, and output to a full disk.
- 18 awkward texts of 200,000 repeats (each took 0.2 s at most), an order of 20,000 runs, and one of 431 MB (2 s to book and change).
