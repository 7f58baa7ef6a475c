// What one run of an ad shows and is charged, whatever its date and its discount.

import json { Json }
import unicode
import ./bills { Charges, Extras }
import ./classifieds { Ad }
import ./money { Price }
import ./schedule { Days }
import ./sheet { MinimumLines }
import ./site
import ./typeset { Line }

// What the advertiser asked for. It's tidied so that `==` says whether it's as before.
pub data Content { text: Text, regions: List<Text>, extras: Extras, column: Text? }

pub type Layout = online(OnlineLayout) | print(PrintLayout)
pub data OnlineLayout { words: Size, minimum_words: Size, run_days: Days }
pub data PrintLayout { preview: List<Line>, minimum_lines: MinimumLines }

pub type Placement {
  // This is the whole Content, and not a `Wording`, which is a text that's been read as words. The
  // name can't change, since callers and saved orders use it.
  pub readonly wording: Content,
  pub readonly layout: Layout,
  pub readonly charges: Charges,
  pub readonly run_price: Price,
}
  where Set.of(charges.areas.map(fee => fee.area)).size == charges.areas.size,
    "an area is charged twice"
  claim @charges.has_each_area_once()  // A reader can't test this, so it relies on the `where`.
  claim @charges.text.quantity == @layout.quantity(),
    "the words or lines that are billed aren't those of the run"
  claim @charges.add_up_to(@run_price), "the charges don't add up"

pub Placement is Json
pub Placement is Equal

// How many words or lines are billed.
pub spec fn Layout.quantity(self) -> Int {
  match self {
    :online(online) => max(online.words, online.minimum_words)
    :print(print) => max(print.preview.size, print.minimum_lines)
  }
}

// How many days a run takes up, so that no other can start on them.
pub fn Layout.days(self) -> Days {
  match self {
    :online(online) => online.run_days
    :print(_) => 1
  }
}

internal fn Content.of(ad: Ad, extras: Extras, column: Text?) -> Content {
  Content {
    text: unicode.nfc(ad.text),
    regions: Set.of(ad.regions).keys().sorted(),
    extras,
    column,
  }
}

internal fn Placement.online(take content: Content, quoted: site.Quote) -> Placement {
  proved require quoted.bill.charges.has_each_area_once()
  proved require quoted.bill.is_for(max(quoted.words, quoted.minimum_words))

  site.Quote { words, minimum_words, run_days, bill } = quoted
  layout = Layout.online(OnlineLayout { words, minimum_words, run_days })
  Placement { wording: content, layout, charges: bill.charges, run_price: bill.run_price }
}

internal fn Placement.print(take content: Content, quoted: sheet.Quote) -> Placement {
  proved require quoted.bill.charges.has_each_area_once()
  proved require quoted.bill.is_for(max(quoted.preview.size, quoted.column.minimum_lines))

  sheet.Quote { column, preview, bill, .. } = quoted
  layout = Layout.print(PrintLayout { preview, minimum_lines: column.minimum_lines })
  Placement { wording: content, layout, charges: bill.charges, run_price: bill.run_price }
}
