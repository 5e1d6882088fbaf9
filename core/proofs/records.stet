// Why adding a record, or sealing a page, leaves the earlier ones as they were.

part of records

spec data Header { path: List<u8>, flag: Size, count: Size, end: Size }

spec fn size_in(text: [u8], at: Int) -> Size? {
  if holds_number(text, at) and number_in(text, at) <= Size.largest() {
    number_in(text, at)
  } else {
    none
  }
}

spec fn header_in(text: [u8], offset: Int) -> Header? {
  if not holds_string(text, offset) { return none }
  flag = try size_in(text, after_string(text, offset))
  last = after_number(text, after_string(text, offset))
  count = try size_in(text, last)
  if after_number(text, last) > Size.largest() { return none }
  Header { path: string_in(text, offset), flag, count, end: after_number(text, last) }
}

spec fn Records.text_at(self, page: Int) -> [u8] {
  if 0 <= page < @pages.size { @pages[page].value } else { @open_page }
}

spec fn Records.header_at(self, spot: Spot) -> Header? {
  header = try header_in(@text_at(spot.page), spot.offset)
  if spot.page > @pages.size { none } else { header }
}

pub spec fn Records.can_read(self, found: Found) -> Bool {
  found.page <= @pages.size
    and after_strings(@text_at(found.page), found.start, found.count) <= @text_at(found.page).size
}

spec fn Records.has_grown_from(self, before: Records) -> Bool {
  @pages.size >= before.pages.size
    and every page in 0..before.pages.size + 1 { before.text_at(page).is_prefix_of(@text_at(page)) }
}

proof fn header_stays(text: [u8], longer: [u8], offset: Int) {
  require text.is_prefix_of(longer), header_in(text, offset) is not none
  claim header_in(longer, offset) == header_in(text, offset)

  rest = after_number(text, after_string(text, offset))
  string_stays(text, longer, offset)
  number_stays(text, longer, after_string(text, offset))
  number_stays(text, longer, rest)
}

proof fn names_stay(before: Records, after: Records, found: Found) {
  require after.has_grown_from(before)
  claim if before.can_read(found) {
    after.can_read(found)
      and every name: List<u8> { after.exports(found, name) == before.exports(found, name) }
  }

  if before.can_read(found) {
    strings_stay(before.text_at(found.page), after.text_at(found.page), found.start, found.count)
  }
}

proof fn record_stays(before: Records, after: Records, spot: Spot) {
  require after.has_grown_from(before)
  claim if before.found_at(spot) is some(found) {
    after.found_at(spot) == found and after.path_at(spot) == before.path_at(spot)
  }

  if before.found_at(spot) is some(found) {
    header_stays(before.text_at(spot.page), after.text_at(spot.page), spot.offset)
    names_stay(before, after, found)
  }
}

proof fn growing_keeps_all(before: Records, after: Records) {
  require after.has_grown_from(before)
  claim after.keeps_all_of(before)

  prove every spot: Spot {
    if before.found_at(spot) is some(found) {
      after.found_at(spot) == found and after.path_at(spot) == before.path_at(spot)
    }
  } by {
    record_stays(before, after, spot)
  }

  prove every found: Found {
    if before.can_read(found) {
      after.can_read(found)
        and every name: List<u8> { after.exports(found, name) == before.exports(found, name) }
    }
  } by {
    names_stay(before, after, found)
  }
}
