// The demo's files, and the ads that several of these test modules use.

import classifieds { Ad }
import classifieds/samples { goat }

pub const card_json: Str = embed "../demo/card.json"
pub const ad_json: Str = embed "../demo/ad.json"
pub const demo_quote: Str = embed "../demo/quote.txt"

pub fn card_without_most_parts() -> Text { card_json.replace(`"most_parts": 4,`, "") }

// This is one word, of 14 parts.
pub const fridge = "Selling.my.fridge.and.freezer.both.very.clean.come.and.see.them.in.Ikeja"

pub fn fridge_ad(online: Str) -> Ad { Ad { ..goat(online, print: ""), text: fridge } }
