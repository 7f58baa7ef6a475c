fn with_regions(regions: Str) -> Coverage {
  areas =
    ["Lagos", "Ondo", "Rivers", "Kano"].map(name => "\"{name}\": \{\"online\": 1, \"print\": 2}")
  json.decode<Coverage>("\{\"areas\": \{{areas.join(", ")}}, \"regions\": {regions}}")
}

fn south() -> Coverage {
  with_regions(`{"South West": ["Lagos", "Ondo"], "Niger Delta": ["Rivers", "Ondo", "Ondo"]}`)
}

test "an area is listed once, however it's reached" {
  expect south().areas_in(["Niger Delta", "South West"]) == ["Lagos", "Ondo", "Rivers"]
  expect south().areas_in(["Lagos", "South West"]) == ["Lagos", "Ondo"]
  expect south().areas_in(["Kano", "Kano"]) == ["Kano"]
}

test "no region, or an unknown one, is refused" {
  expect south().areas_in([]) fails :no_regions
  expect south().areas_in(["Lagos", "Accra"]) fails :unknown_region("Accra")
}

test "a region can't list an unknown area, or take an area's name" {
  expect with_regions(each(`{"North": ["Kanu"]}`, `{"Lagos": ["Ondo"]}`)) fails json.Error { .. }
}

test "a region can't be empty" { expect with_regions(`{"North": []}`) fails json.Error { .. } }
