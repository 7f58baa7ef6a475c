// The reasons why an ad can't be quoted or ordered, in words for the advertiser.

import time { Date }

pub type Outlet = online | print

pub type Refusal =
  | nothing_booked
  | no_words
  | unknown_column(Text)
  | no_width(Char)
  | too_wide(Char)
  | no_regions
  | unknown_region(Text)
  | no_dates
  | no_issue(date: Date, issue_day: Text)
  | still_online(first: Date, second: Date)
  | too_large
  | closed(outlet: Outlet, date: Date, last_day: Date?)  // none if that's before the year 0
  | backdated(day: Date, order_day: Date)

pub Refusal is Shown {
  fn text(self) -> Text {
    match self {
      :nothing_booked => "book the ad online, in print or both"
      :no_words => "the ad has no words"
      :unknown_column(name) => "the rate card has no column named \"{name}\""
      :no_width(char) => "the sheet can't print {describe(char)}"
      :too_wide(char) => "{describe(char)} is wider than the column"
      :no_regions => "choose at least one region"
      :unknown_region(name) => "the rate card has no region or area named \"{name}\""
      :no_dates => "a booking needs at least one date"
      :no_issue(date, issue_day) => "there's no sheet on {date}: it comes out every {issue_day}"
      :still_online(first, second) => "the online run from {first} is still showing on {second}"
      :too_large => "the price is too large to work out"
      :closed(outlet, date, last_day) => describe_closed(outlet, date, last_day)
      :backdated(day, order_day) =>
        "{day} is before the order's last booking, change or stop, on {order_day}"
    }
  }
}

fn describe(char: Char) -> Text {
  code = "U+{Int(char).hex(4).upper_ascii()}"
  if char.is_unsafe_to_print() { code } else { "{char} ({code})" }
}

fn describe_closed(outlet: Outlet, date: Date, last_day: Date?) -> Text {
  run = match outlet {
    :online => "the online run"
    :print => "the sheet"
  }

  last = last_day.map(day => "{day}") else "before the year 0"
  "it's too late for {run} of {date}: its last day was {last}"
}
