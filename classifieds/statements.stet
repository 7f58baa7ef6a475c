// Says what a booking, a change or a stop did to an order, by comparing it before and after.

import time { Date }
import ./bills { RunNumber }
import ./classifieds { Quote, RateCard }
import ./money { Percent, Price }
import ./orders { Order, Request, online_terms, print_terms }
import ./placements { Placement }
import ./runs { BookedRun, Terms, Wanted, are_in_sequence, run_on }
import ./sheet { ShortLine }

// `order` is the new order, for the caller to keep.
pub data Statement { order: Order, online: Section, print: Section, paid_before: Price, due: Due }
pub type Due = to_pay(Price) | refund(Price) | nothing

// The site's runs or the sheet's, in date order, and the charges and previews of the open ones.
// `missed` has the closed runs that will still show something other than the ad asks for.
pub data Section { entries: List<Entry>, groups: List<Group>, missed: List<BookedRun> }

// A cancelled run has the number and the price that it had before.
pub data Entry { status: Status, date: Date, number: RunNumber, percent_off: Percent, price: Price }
pub type Status = closed | kept | changed | added | cancelled

// The open runs that share a placement. Lines are only flagged if one of them was priced anew.
pub data Group { numbers: List<RunNumber>, placement: Placement, short_lines: List<ShortLine> = [] }

internal fn Statement.of(
  card: RateCard,
  before: Order,
  take order: Order,
  request: Request,
) -> Statement {
  today = order.day
  flags = if request.quoted is some(quoted) { costly_lines(card, order, quoted) } else { [] }
  online = Section.of(before.online, order.online, request.online, online_terms(card, today), [])
  print = Section.of(before.print, order.print, request.print, print_terms(card, today), flags)
  due = Due.between(before.total, order.total)
  Statement { order, online, print, paid_before: before.total, due }
}

// Cutting a line rewords the ad, so no open run would be kept, in the sheet or on the site. The
// saving allows for what each of them would then cost.
fn costly_lines(card: RateCard, order: Order, quoted: Quote) -> List<ShortLine> {
  print = quoted.print else return []
  if print.preview.size <= print.column.minimum_lines { return [] }

  shorter = print.bill.run_price - print.column.per_line
  var saving = print_terms(card, order.day).saving_at(order.print, shorter)
  if quoted.online is some(online) {
    saving += online_terms(card, order.day).saving_at(order.online, online.bill.run_price)
  }

  if saving <= 0 { return [] }
  percent = card.print.short_line_percent
  sheet.flag_short_lines(print.preview, print.column, percent, money.Naira.units(Int(saving)))
}

fn Due.between(paid: Price, total: Price) -> Due {
  if total > paid { return :to_pay(total - paid) }
  if total < paid { :refund(paid - total) } else { :nothing }
}

fn Section.of(
  before: [BookedRun],
  after: [BookedRun],
  wanted: Wanted?,
  terms: Terms,
  short_lines: [ShortLine],
) -> Section {
  proved require are_in_sequence(before) and are_in_sequence(after)
  claim result.missed == before.filter(run => runs.is_missed(run, wanted, terms))

  var entries = List<Entry>(), groups = List<Group>()
  for run in after {
    status = status_of(run, before, terms)
    entries.push(Entry.of(run, status))
    if status is :closed { continue }

    at = groups.find_where(group => group.placement == run.placement) else groups.size
    if at == groups.size { groups.push(Group { numbers: [], placement: run.placement }) }
    groups[at].numbers.push(run.number)
    if status is :changed | :added { groups[at].short_lines = copy short_lines }
  }

  for run in before {
    if run_on(after, run.date) is none { entries.push(Entry.of(run, :cancelled)) }
  }

  entries.sort_by(entry => entry.date)
  Section { entries, groups, missed: runs.missed(before, wanted, terms) }
}

fn status_of(run: BookedRun, before: [BookedRun], terms: Terms) -> Status {
  proved require are_in_sequence(before)

  earlier = run_on(before, run.date) else return :added
  if terms.is_closed(run.date) { return :closed }
  if earlier.placement.wording == run.placement.wording { :kept } else { :changed }
}

fn Entry.of(run: BookedRun, status: Status) -> Entry {
  Entry {
    status,
    date: run.date,
    number: run.number,
    percent_off: run.percent_off,
    price: run.price,
  }
}
