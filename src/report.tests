import json
import classifieds/samples { on }
import ./demo { ad_json, card_json }

test "a damaged order is refused or gets a statement, with no panic" (position: u16, byte: u8) {
  card = json.decode_strict<classifieds.RateCard>(card_json)
  ad = json.decode_strict<classifieds.Ad>(ad_json)
  today = on("01-06")
  var bytes = json.encode(classifieds.book(card, ad, today).order).into_bytes()
  bytes[Int(position) % bytes.size] = byte
  order = json.decode_strict<classifieds.Order>(bytes) catch _ { return }
  _ = statement(classifieds.change(card, order, ad, today) catch _ { return })
  _ = statement(classifieds.stop(card, order, today))
}
