// Helpers that book, change and stop an order by the command. A day is one of 2027, as in "01-08".

import classifieds { Ad, Order }
import json
import classifieds/samples { goat }
import server/scenarios { run_command }
import ./main { with_tool, write_goat }

// Starts with `ad` in the file "goat", and its booking on `day` in the file "order".
pub fn with_order(ad: Ad = goat(), day: Str = "01-06", scene: fn()) {
  with_tool(() => {
    write_goat(ad)
    _ = statement_of("goat --on 2027-{day}", to: "order")
    scene()
  })
}

// Runs a command for its statement, and again to save the new order in the file `to`.
pub fn statement_of(arguments: Str, to: Str = "new") -> Text {
  shown = run_command("card {arguments}")
  saved = run_command("card {arguments} --json")
  expect shown.exit_code == 0 and saved.exit_code == 0
  scenarios.write_file("{to}", saved.stdout)
  shown.stdout
}

pub fn changed_on(day: Str, order: Str = "order") -> Text {
  statement_of("goat --on 2027-{day} --order {order}")
}

pub fn stopped_on(day: Str, order: Str = "order") -> Text {
  statement_of("--on 2027-{day} --order {order} --stop")
}

pub fn saved_order() -> Order {
  json.decode_strict<Order>(scenarios.read_file("new") else panic("it was saved"))
}

// Whether the statement has this row, however it's spaced.
pub fn lists(statement: Str, row: Str) -> Bool {
  statement.lines().any(line => line.words().list() == row.words().list())
}

pub fn ending(statement: Str) -> Text { statement.lines().last_items(3).join(", ") }
