# Notes

## Open questions
- **Is a region priced as a bundle?** The spec doesn't say. Here each area, such as a state, has a fee, and a region costs the sum of its areas. Two bundle prices couldn't be added without charging for their overlap twice.
- **Does a repeat discount reach back to the first run?** Here it doesn't: "20% from run 4" leaves runs 1 to 3 alone. Otherwise four runs could cost less than three.
- **Is `fridge,freezer,cooker` one word?** Here it is, as are `₦1,500,000`, `A/C` and a web address. An advertiser can save money by leaving out spaces.
- **Is there VAT?** None is added, so the rates have to include it.

## Rules that always hold
1. I pay for exactly the printed lines in my preview, or for the column's minimum if I have fewer.
2. None of my text is dropped, added to or reordered in print.
3. No line of my ad is wider than its column.
4. My phone number is one word, however I space it.
5. I pay once for each area that I reach, however my regions overlap, and for no other.
6. My total is the sum of the charges that I'm shown, and a discount never makes a run dearer or its price negative.
7. A line is flagged only if it's short, ends a paragraph and is really billed.
