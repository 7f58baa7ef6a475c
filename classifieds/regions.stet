// Where an ad appears. Only areas have fees, and a region is just a name for some areas, so that
// regions can overlap in any way.

import json { Json }
import ./money { Price }
import ./refusal { Refusal }

// What one run in an area adds to an ad's price.
pub data Fees { online: Price, print: Price }

pub data Coverage { areas: Map<Text, Fees>, regions: Map<Text, List<Text>> = Map() }
  where regions.all((name, _) => not areas.has(name)), "a region has the name of an area",
    regions.all((_, members) => members.all(area => areas.has(area))),
    "a region lists an unknown area",
    regions.all((_, members) => not members.is_empty()), "a region lists no areas"

pub Coverage is Json

// Whether an advertiser who asks for `names` has asked for `area`.
pub spec fn Coverage.reaches(self, names: [Text], area: Text) -> Bool {
  @areas.has(area) and any name in names {
    name == area or (@regions.get(name) is some(members) and members.has(area))
  }
}

internal spec fn Coverage.reached(self, names: [Text]) -> [Text] {
  claim every area: Text {
    result.count_of(area) == if @reaches(names, area) { 1 } else { 0 }
  }

  @areas.keys().filter(area => @reaches(names, area))
}

// Returns the areas that these regions and areas cover, in the rate card's order.
internal fn Coverage.areas_in(self, names: [Text]) -> List<Text> {
  claim succeeds == (names.size > 0 and names.all(name => @areas.has(name) or @regions.has(name)))
  claim if succeeds {
    every area: Text {
      result.count_of(area) == if @reaches(names, area) { 1 } else { 0 }
    }
  }

  claim if succeeds { result == @reached(names) }

  if names.is_empty() { fail Refusal.no_regions }
  if names.first_where(name => not @areas.has(name) and not @regions.has(name)) is some(unknown) {
    fail Refusal.unknown_region(unknown)
  }

  var reached = Set<Text>()
  for at, name in names {
    invariant every area: Text {
      (@areas.has(area) and reached.has(area)) == @reaches(names[..at], area)
    }

    reached.add(name)
    if @regions.get(name) is some(members) { reached.extend(members) }
  }

  @areas.keys().filter(area => reached.has(area))
}
