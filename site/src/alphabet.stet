// The order in which the page lists a team's own names.
import extra/text_order

// Returns each name once. Names that differ only in case or accents are put in order by their
// bytes, so that the order of the rows never shows through.
pub fn in_order(names: [Text]) -> List<Text> {
  claim result.all_distinct(name => name)
  claim every name in names { result.has(name) }
  claim every name in result { names.has(name) }

  Set.of(names).keys().map(name => (text_order.sort_key(name), name)).sorted().map(keyed => keyed.1)
}

expect in_order(["geo", "R10", "Zone", "Écart", "R2", "Geo", "abroad", "geo"])
  == ["abroad", "Écart", "Geo", "geo", "R2", "R10", "Zone"]
