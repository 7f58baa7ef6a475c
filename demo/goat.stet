// Calls the library with an ad that's built in code.
import classifieds { Ad, PrintBooking, RateCard }
import json
import time { Date }

const card_json: Str = embed "card.json"

fn main() {
  card = json.decode_strict<RateCard>(card_json)
  ad = Ad {
    text: "Healthy goats and rams for sale in Ibadan. Call 0803 123 4567.",
    regions: ["South West", "Oyo"],
    print: PrintBooking { column: "single", dates: [Date { year: 2027, month: 1, day: 8 }] },
  }

  quote = classifieds.quote(card, ad)  // This fails with a Refusal if the ad can't be quoted.
  if quote.print is some(print) {
    for line in print.preview { Console.print(line.text) }
  }

  Console.print("₦{quote.total}")
}
