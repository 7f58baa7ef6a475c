// Says when each refusal is deserved, for claims.

import ./classifieds { Ad, RateCard }
import ./refusal { Refusal }
import ./text_rules { is_chargeable }
import ./wording { Wording }

// `words` is the ad's text, as it was read.
pub spec fn has_fault(card: RateCard, ad: Ad, words: Wording, refusal: Refusal) -> Bool {
  match refusal {
    :nothing_booked => ad.online is none and ad.print is none
    :no_words => every mark in words.marks { not is_chargeable(mark.char) }
    :no_regions => ad.regions.is_empty()
    :unknown_region(name) => ad.regions.has(name)
      and not card.coverage.areas.has(name)
      and not card.coverage.regions.has(name)
    :too_large => price_ceiling(card, ad, words) > Int.max_value()
    else => (ad.online is some(online) and card.online.finds_fault(online, refusal))
      or (ad.print is some(print) and card.print.finds_fault(print, words, refusal))
  }
}

spec fn price_ceiling(card: RateCard, ad: Ad, words: Wording) -> Int {
  online = if ad.online is some(booking) {
    card.online.ceiling(booking, words, online_fees(card, ad))
  } else {
    0
  }

  print = if ad.print is some(booking) {
    card.print.ceiling(booking, words.word_count(), words.marks.size, print_fees(card, ad))
  } else {
    0
  }

  online + print
}

pub spec fn online_fees(card: RateCard, ad: Ad) -> Int {
  card.coverage.reached(ad.regions).sum(area => card.coverage.areas.get(area)?.online.units else 0)
}

pub spec fn print_fees(card: RateCard, ad: Ad) -> Int {
  card.coverage.reached(ad.regions).sum(area => card.coverage.areas.get(area)?.print.units else 0)
}
