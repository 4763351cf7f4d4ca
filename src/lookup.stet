// Lists a room's values night by night.
import ./backlog { Entry, has_value }
import ./nights { Night }
import ./rates { Field, Value }

// Both nights are included.
pub data Span { first: Night, last: Night } where first <= last

pub data NightRates {
  night: Night,
  price: Value? = none,
  min_stay: Value? = none,
  availability: Value? = none,
}

pub spec fn NightRates.get(self, field: Field) -> Value? {
  match field {
    :price => @price
    :min_stay => @min_stay
    :availability => @availability
  }
}

// Whether each of the row's values is one that these entries have for its night, in the right
// field.
spec fn NightRates.is_from(self, entries: [Entry]) -> Bool {
  every field: Field {
    if @get(field) is some(value) { value.field() == field and has_value(entries, @night, value) }
  }
}

// Whether the row has a value in each field that these entries set for its night.
spec fn NightRates.covers(self, entries: [Entry]) -> Bool {
  every entry in entries {
    if entry.nights.has(@night) { @get(entry.value.field()) is not none }
  }
}

// Whether the rows are just the nights of the span that have a value, in order, with all their
// values.
pub spec fn is_listing(rows: [NightRates], entries: [Entry], span: Span) -> Bool {
  (every row in rows {
    span.first <= row.night <= span.last
      and row.is_from(entries)
      and row.covers(entries)
      and any field: Field { row.get(field) is not none }
  })
    and (every index in 1..rows.size { rows[index - 1].night < rows[index].night })
    and every night: Int, value: Value {
      if span.first <= night <= span.last and has_value(entries, night, value) {
        any row in rows { row.night == night }
      }
    }
}

fn NightRates.put(edit self, value: Value) {
  match value.field() {
    :price => @price = value
    :min_stay => @min_stay = value
    :availability => @availability = value
  }
}

fn NightRates.is_blank(self) -> Bool {
  claim result == every field: Field { @get(field) is none }

  @price is none and @min_stay is none and @availability is none
}

// Returns the nights of the span that have a value, earliest first.
pub fn by_night(entries: [Entry], span: Span) -> List<NightRates> {
  claim is_listing(result, entries, span)

  size = span.last - span.first + 1
  var rows = List.filled_by(size, index => NightRates { night: span.first + index })
  for done, entry in entries {
    invariant rows.size == size and every index in 0..size {
      rows[index].night == span.first + index
        and rows[index].is_from(entries)
        and rows[index].covers(entries[..done])
    }

    write(edit rows, span, entry)
  }

  prove every night in span.first..=span.last {
    rows[night - span.first].night == night and rows[night - span.first].covers(entries)
  }

  rows.filter(row => not row.is_blank())
}

// Puts the entry's value in the rows of its nights. There's a row for each night of the span.
fn write(edit rows: List<NightRates>, span: Span, entry: Entry) {
  require rows.size == span.last - span.first + 1

  claim rows.size == (old rows).size and every index in 0..rows.size {
    rows[index].night == (old rows)[index].night and every field: Field {
      rows[index].get(field)
        == if entry.nights.has(span.first + index) and field == entry.value.field() {
          some(entry.value)
        } else {
          (old rows)[index].get(field)
        }
    }
  }

  range = entry.nights
  for night in max(range.first, span.first)..min(range.last, span.last) + 1 {
    if range.includes(night) { rows[night - span.first].put(entry.value) }
  }
}
