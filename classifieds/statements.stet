// Says what a booking, a change or a stop did to an order, by comparing it before and after.

import time { Date }
import ./bills { RunNumber }
import ./classifieds { RateCard }
import ./money { Percent, Price }
import ./orders { Order, online_terms, print_terms }
import ./placements { Placement }
import ./runs { BookedRun, Terms, run_on }

// `order` is the new order, for the caller to keep.
pub data Statement { order: Order, online: Section, print: Section, paid_before: Price, due: Due }
pub type Due = to_pay(Price) | refund(Price) | nothing

// The site's runs or the sheet's, in date order, and the charges and previews of the open ones.
pub data Section { entries: List<Entry>, groups: List<Group> }

// A cancelled run has the number and the price that it had before.
pub data Entry { status: Status, date: Date, number: RunNumber, percent_off: Percent, price: Price }
pub type Status = closed | kept | changed | added | cancelled

// The open runs that share a placement.
pub data Group { numbers: List<RunNumber>, placement: Placement }

internal fn Statement.of(card: RateCard, before: Order, take order: Order) -> Statement {
  online = Section.of(before.online, order.online, online_terms(card, order.day))
  print = Section.of(before.print, order.print, print_terms(card, order.day))
  due = Due.between(before.total, order.total)
  Statement { order, online, print, paid_before: before.total, due }
}

fn Due.between(paid: Price, total: Price) -> Due {
  if total > paid { return :to_pay(total - paid) }
  if total < paid { :refund(paid - total) } else { :nothing }
}

fn Section.of(before: [BookedRun], after: [BookedRun], terms: Terms) -> Section {
  var entries = List<Entry>(), groups = List<Group>()
  for run in after {
    status = status_of(run, before, terms)
    entries.push(Entry.of(run, status))
    if status is not :closed { add_to_group(edit groups, run) }
  }

  for run in before {
    if run_on(after, run.date) is none { entries.push(Entry.of(run, :cancelled)) }
  }

  entries.sort_by(entry => entry.date)
  Section { entries, groups }
}

fn status_of(run: BookedRun, before: [BookedRun], terms: Terms) -> Status {
  if terms.has_closed(run.date) { return :closed }
  earlier = run_on(before, run.date) else return :added
  if earlier.placement.wording == run.placement.wording { :kept } else { :changed }
}

fn Entry.of(run: BookedRun, status: Status) -> Entry {
  Entry {
    status,
    date: run.date,
    number: run.number,
    percent_off: run.percent_off,
    price: run.price,
  }
}

fn add_to_group(edit groups: List<Group>, run: BookedRun) {
  if edit groups.last_where(group => group.placement == run.placement) is some(group) {
    group.numbers.push(run.number)
  } else {
    groups.push(Group { numbers: [run.number], placement: run.placement })
  }
}
