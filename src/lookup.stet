// Lists a room's values night by night.
import ./backlog { Entry }
import ./nights { Night }
import ./rates { Field, Value }

// Both nights are included.
pub data Span { first: Night, last: Night } where first <= last

pub data NightRates {
  night: Night,
  price: Value? = none,
  min_stay: Value? = none,
  availability: Value? = none,
}

fn NightRates.put(edit self, value: Value) {
  match value.field() {
    :price => @price = value
    :min_stay => @min_stay = value
    :availability => @availability = value
  }
}

fn NightRates.is_blank(self) -> Bool {
  @price is none and @min_stay is none and @availability is none
}

// Returns the nights of the span that have a value, earliest first.
pub fn by_night(entries: [Entry], span: Span) -> List<NightRates> {
  size = span.last - span.first + 1
  var rows = List.filled_by(size, index => NightRates { night: span.first + index })
  for entry in entries {
    range = entry.nights
    for night in max(range.first, span.first)..min(range.last, span.last) + 1 {
      if range.includes(night) { rows[night - span.first].put(entry.value) }
    }
  }

  rows.filter(row => not row.is_blank())
}
