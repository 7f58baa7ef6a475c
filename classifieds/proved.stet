// The rules in NOTES.md, proved of the quote that a caller gets.

import unicode
import ./classifieds { Ad, Bill, OnlineRates, RateCard, quote }
import ./faults { has_fault }
import ./part_rules { ends_part, parts_until }
import ./phone_rules {
  could_be_number, dialled, ends_run_before, is_closing_mobile, is_kept_whole, is_number,
  number_start, reads_as_numbers, stands_apart,
}
import ./phones { are_numbers_in, possible_insides }
import ./schedule { are_runs_for, falls_on, overlap }
import ./sheet { is_short_and_final }
import ./text_rules {
  follows_comma, follows_whitespace, ink, is_chargeable, letters, starts_word, typed_gap,
  words_until,
}
import ./typeset { lays_out, printed }
import ./wording { Wording, numbers_in }

pub proof fn billed_lines_are_the_previewed_ones(card: RateCard, ad: Ad) {
  claim if quote(card, ad) returns quoted {
    if quoted.print is some(print) {
      ad.print is some(booking)
        and card.print.columns.get(booking.column) == print.column
        and print.bill.charges.text.quantity == max(print.preview.size, print.column.minimum_lines)
        and print.bill.charges.text.amount.units
          == print.column.per_line.units * print.bill.charges.text.quantity
    }
  }
}

pub proof fn no_text_is_dropped(card: RateCard, ad: Ad) {
  claim if quote(card, ad) returns quoted {
    if quoted.print is some(print) {
      printed(print.preview) == ink(unicode.nfc(ad.text).char_list())
    }
  }
}

pub proof fn spaces_and_line_breaks_are_kept(card: RateCard, ad: Ad) {
  claim if quote(card, ad) returns quoted and quoted.print is some(print) {
    chars = unicode.nfc(ad.text).char_list()
    wanted = letters(chars, chars.size)
    lays_out(print.preview, wanted, wanted.size)
  }
}

pub proof fn every_line_fits(card: RateCard, ad: Ad) {
  claim if quote(card, ad) returns quoted {
    if quoted.print is some(print) {
      every line in print.preview {
        line.width <= print.column.width and line.is_measured_in(card.print.fonts)
      }
    }
  }
}

pub proof fn the_words_counted_are_the_ads(card: RateCard, ad: Ad) {
  claim if quote(card, ad) returns quoted {
    chars = unicode.nfc(ad.text).char_list()
    quoted.words == words_until(chars, numbers_in(chars), chars.size)
      and are_numbers_in(dialled(chars), numbers_in(chars))
  }
}

// However a number is spaced, it adds one word to that count. It may add none if it touches the
// text before it, as in "Tel:0803 123 4567".
pub proof fn a_phone_number_is_one_word(chars: List<Char>, first: Size, end: Size) {
  require is_number(dialled(chars), first, end), stands_apart(dialled(chars), first, end)

  spec start = number_start(dialled(chars), first)
  spec numbers = numbers_in(chars)
  spec added = words_until(chars, numbers, end) - words_until(chars, numbers, start)
  claim added == 1 or (added == 0 and typed_gap(chars, start) is :touching)

  if numbers.find_where(number => number.start == start and number.end == end) is some(index) {
    wording.number_is_one_word(chars, numbers, index)
    wording.number_starts_with_ink(chars, numbers[index])
  }
}

// Whatever figures stand before a mobile number, all of it is in the word that has its first digit.
pub proof fn a_closing_mobile_is_never_split(chars: List<Char>, first: Size, end: Size) {
  require is_closing_mobile(dialled(chars), first, end), not reads_as_numbers(dialled(chars), end)

  spec numbers = numbers_in(chars)
  claim any number in numbers { number.start <= first and number.end == end }
  claim every at in first + 1..end { not starts_word(chars, numbers, at) }
}

// No phone number takes in the start of my price or time, or strings it to the word before.
pub proof fn a_price_or_time_is_never_torn(chars: List<Char>, at: Size) {
  require ends_run_before(dialled(chars), at)

  spec numbers = numbers_in(chars)
  claim every number in numbers { number.end <= at or at < number.start }
  claim if follows_whitespace(chars, at) { starts_word(chars, numbers, at) }
}

pub proof fn two_numbers_are_two_words(chars: List<Char>) {
  spec numbers = numbers_in(chars)
  claim every index in 1..numbers.size {
    words_until(chars, numbers, numbers[index - 1].end)
      < words_until(chars, numbers, numbers[index].end)
  } by {
    wording.next_number_is_another_word(chars, numbers, index)
  }
}

// Leaving out the space after a comma doesn't make the next word free.
pub proof fn a_letter_after_a_comma_is_charged(chars: List<Char>, at: Size) {
  require 2 <= at < chars.size, is_chargeable(chars[at]), not unicode.is_digit(chars[at])
  require chars[at - 1] == ',' or (chars[at - 2] == ',' and chars[at - 1] == ' ')

  spec numbers = numbers_in(chars)
  claim words_until(chars, numbers, at + 1) == words_until(chars, numbers, at) + 1

  prove if chars[at - 1] == ',' { follows_comma(chars, at) } else { follows_whitespace(chars, at) }
  if numbers.find_where(number => number.start < at < number.end) is some(index) {
    wording.number_has_no_comma(chars, numbers[index])
    wording.number_starts_with_ink(chars, numbers[index])
  }
}

// I'm not charged twice for "1,500", unless a second phone number begins after its comma.
pub proof fn a_figure_with_commas_is_one_word(chars: List<Char>, comma: Size) {
  require 1 <= comma < chars.size - 1, chars[comma] == ','
  require chars[comma - 1].is_digit(), chars[comma + 1].is_digit()

  spec numbers = numbers_in(chars)
  claim words_until(chars, numbers, comma + 2) == words_until(chars, numbers, comma)
    or any index in 1..numbers.size { numbers[index].start == comma + 1 }
}

pub proof fn the_site_counts_strung_words_by_their_parts(card: RateCard, ad: Ad) {
  claim if quote(card, ad) returns quoted and quoted.online is some(online) {
    chars = unicode.nfc(ad.text).char_list()
    online.words
      == if card.online.most_parts is some(most) {
        counts = parts_until(chars, numbers_in(chars), possible_insides(dialled(chars)), chars.size)
        counts.sum(count => if count > most { count } else { 1 })
      } else {
        quoted.words
      }
  }
}

// However I space my number, all of it adds no more words or parts than its first digit does.
pub proof fn a_phone_number_is_one_part(chars: List<Char>, first: Size, end: Size) {
  require is_kept_whole(dialled(chars), first, end)

  spec numbers = numbers_in(chars)
  spec in_number = possible_insides(dialled(chars))
  claim parts_until(chars, numbers, in_number, end)
    == parts_until(chars, numbers, in_number, first + 1)

  if is_closing_mobile(dialled(chars), first, end) {
    phones.closing_mobile_could_be(dialled(chars), first, end)
  } else {
    phones.lone_number_could_be(dialled(chars), first, end)
  }

  part_rules.one_part(chars, numbers, in_number, first, end)
}

// Whichever reading wins, nothing in figures that could be my number ends a part. So they only add
// to the count where a word begins.
pub proof fn no_part_ends_inside_a_possible_number(chars: List<Char>, first: Size, end: Size) {
  require could_be_number(dialled(chars), first, end)

  spec numbers = numbers_in(chars)
  spec in_number = possible_insides(dialled(chars))
  claim every at in first + 1..end { not ends_part(chars, in_number, at) }
  claim if every at in first + 1..end { not starts_word(chars, numbers, at) } {
    parts_until(chars, numbers, in_number, end) == parts_until(chars, numbers, in_number, first + 1)
  } by {
    part_rules.one_part(chars, numbers, in_number, first, end)
  }
}

// `most_parts` never lowers my count, and leaves print and my bold words as they are without it.
pub proof fn most_parts_only_adds_to_the_sites_count(card: RateCard, plain: RateCard, ad: Ad) {
  require identical(plain, RateCard {
    ..card,
    online: OnlineRates { ..card.online, most_parts: none },
  })

  claim if quote(card, ad) returns quoted and quote(plain, ad) returns without {
    quoted.words == without.words
      and quoted.print == without.print
      and if quoted.online is some(online) {
        without.online is some(other)
          and online.words >= other.words
          and online.bill.charges.bold == other.bill.charges.bold
      }
  }
}

spec fn charges_each_area_once(bill: Bill, card: RateCard, ad: Ad) -> Bool {
  every area: Text {
    bill.charges.areas.count(fee => fee.area == area)
      == if card.coverage.reaches(ad.regions, area) { 1 } else { 0 }
  }
}

proof fn reached_areas_are_charged_once(bill: Bill, card: RateCard, ad: Ad) {
  require bill.charges.areas.map(fee => fee.area) == card.coverage.reached(ad.regions)
  claim charges_each_area_once(bill, card, ad)

  prove every area: Text {
    bill.charges.areas.count(fee => fee.area == area)
      == bill.charges.areas.map(fee => fee.area).count_of(area)
  }
}

pub proof fn no_area_is_charged_twice(card: RateCard, ad: Ad) {
  claim if quote(card, ad) returns quoted {
    (if quoted.online is some(online) { charges_each_area_once(online.bill, card, ad) })
      and (if quoted.print is some(print) { charges_each_area_once(print.bill, card, ad) })
  }

  // `quote` claims that each bill lists just the areas that are reached.
  if quote(card, ad) returns quoted {
    if quoted.online is some(online) { reached_areas_are_charged_once(online.bill, card, ad) }
    if quoted.print is some(print) { reached_areas_are_charged_once(print.bill, card, ad) }
  }
}

// I never pay for an ad that appears nowhere.
pub proof fn a_quoted_ad_reaches_an_area(card: RateCard, ad: Ad) {
  claim if quote(card, ad) returns _ {
    any area: Text { card.coverage.reaches(ad.regions, area) }
  }

  if quote(card, ad) returns _ {
    name = ad.regions[0]
    prove card.coverage.reaches(ad.regions, card.coverage.regions.get(name)?.first() else name)
  }
}

pub proof fn each_fee_is_the_cards(card: RateCard, ad: Ad) {
  claim if quote(card, ad) returns quoted and quoted.online is some(online) {
    every fee in online.bill.charges.areas {
      card.coverage.areas.get(fee.area)?.online == fee.amount
    }
  }

  claim if quote(card, ad) returns quoted and quoted.print is some(print) {
    every fee in print.bill.charges.areas { card.coverage.areas.get(fee.area)?.print == fee.amount }
  }
}

pub proof fn the_site_charges_its_rates(card: RateCard, ad: Ad) {
  claim if quote(card, ad) returns quoted and quoted.online is some(online) {
    ad.online is some(booking)
      and online.minimum_words == card.online.minimum_words
      and online.run_days == card.online.run_days
      and online.bill.charges.text.is_for(
        max(online.words, online.minimum_words),
        card.online.per_word,
      )
      and online.bill.charges.are_for(booking.extras, quoted.words, card.online.extras)
      and online.bill.gives(card.online.discounts)
  }
}

pub proof fn the_sheet_charges_its_rates(card: RateCard, ad: Ad) {
  claim if quote(card, ad) returns quoted and quoted.print is some(print) {
    ad.print is some(booking)
      and print.bill.charges.text.rate == print.column.per_line
      and print.bill.charges.are_for(booking.extras, quoted.words, card.print.extras)
      and print.bill.gives(card.print.discounts)
  }
}

pub proof fn each_date_is_billed_once(card: RateCard, ad: Ad) {
  claim if quote(card, ad) returns quoted and quoted.online is some(online) {
    ad.online is some(booking)
      and are_runs_for(online.bill.runs.map(run => run.date), booking.dates)
  }

  claim if quote(card, ad) returns quoted and quoted.print is some(print) {
    ad.print is some(booking) and are_runs_for(print.bill.runs.map(run => run.date), booking.dates)
  }
}

// I never pay for a sheet that doesn't come out, or twice for one day on the site.
pub proof fn every_run_is_worth_having(card: RateCard, ad: Ad) {
  claim if quote(card, ad) returns quoted and quoted.print is some(print) {
    every run in print.bill.runs { falls_on(run.date, card.print.issue_day) }
  }

  claim if quote(card, ad) returns quoted and quoted.online is some(online) {
    every first in online.bill.runs {
      every second in online.bill.runs {
        not overlap(first.date, second.date, card.online.run_days)
      }
    }
  }
}

pub proof fn a_repeat_never_costs_more(card: RateCard, ad: Ad) {
  claim if quote(card, ad) returns quoted {
    (if quoted.online is some(online) { online.bill.never_gets_dearer() })
      and (if quoted.print is some(print) { print.bill.never_gets_dearer() })
  }
}

pub proof fn the_total_is_what_is_shown(card: RateCard, ad: Ad) {
  claim if quote(card, ad) returns quoted {
    (if quoted.online is some(online) { online.bill.adds_up() })
      and (if quoted.print is some(print) { print.bill.adds_up() })
      and quoted.total.units
        == (quoted.online?.bill.total.units else 0) + (quoted.print?.bill.total.units else 0)
  }
}

pub proof fn just_what_is_booked_is_quoted(card: RateCard, ad: Ad) {
  claim if quote(card, ad) returns quoted {
    (quoted.online is none) == (ad.online is none) and (quoted.print is none) == (ad.print is none)
  }
}

pub proof fn flagged_lines_are_short_final_and_billed(card: RateCard, ad: Ad) {
  claim if quote(card, ad) returns quoted {
    if quoted.print is some(print) {
      every flag in print.short_lines {
        is_short_and_final(print.preview, flag.line, print.column, card.print.short_line_percent)
          and print.preview.size > print.column.minimum_lines
      }
    }
  }
}

pub proof fn every_costly_short_line_is_flagged(card: RateCard, ad: Ad) {
  claim if quote(card, ad) returns quoted and quoted.print is some(print) {
    print.flags_each_costly_line(card.print.short_line_percent)
  }
}

// An ad is only refused for a fault that it has, so one that has none is never refused.
pub proof fn every_refusal_is_true(card: RateCard, ad: Ad) {
  claim if quote(card, ad) fails refusal {
    has_fault(card, ad, Wording.of(unicode.nfc(ad.text)), refusal)
  }
}

// The other faults are ruled out by the claims above.
pub proof fn an_incomplete_ad_is_refused(card: RateCard, ad: Ad) {
  claim if quote(card, ad) returns quoted {
    quoted.words > 0
      and (ad.online is not none or ad.print is not none)
      and ad.online?.dates.size != 0
      and ad.print?.dates.size != 0
      and not ad.regions.is_empty()
      and every name in ad.regions {
        card.coverage.areas.has(name) or card.coverage.regions.has(name)
      }
  }
}
