// What the team can set for a room on a night.
import ./nights { Nights }

// A room type of one hotel, such as "alpina/double".
pub type Room = Text where 1 <= it.size <= 128 and it.bytes.all(byte => byte is '!'..='~')

pub type Price = Int where it >= 0    // In the currency's smallest unit, such as cents.
pub type MinStay = Int where it >= 1  // In nights.

pub type Value = price(Price) | min_stay(MinStay) | closed | open

// A night has one value for each field, and a new value overwrites only its own field.
pub type Field = availability | price | min_stay

pub fn Value.field(self) -> Field {
  match self {
    :closed | :open => :availability
    :price(_) => :price
    :min_stay(_) => :min_stay
  }
}

// Sorting by this brings equal values together.
pub fn Value.sort_key(self) -> (Int, Int) {
  match self {
    :closed => (0, 0)
    :open => (1, 0)
    :price(amount) => (2, amount)
    :min_stay(count) => (3, count)
  }
}

pub data Change { nights: Nights, value: Value }

// Returns the parts of a change that are before this night, and from it on.
pub fn Change.split_at(self, night: Int) -> (Change?, Change?) {
  claim every each: Int, value: Value {
    is_set(result.0, each, value) == (@sets(each, value) and each < night)
      and is_set(result.1, each, value) == (@sets(each, value) and each >= night)
  }

  claim if result.0 is some(part) {
    part.value == @value
      and part.nights.first == @nights.first
      and part.nights.last < night
      and part.nights.last <= @nights.last
  }

  claim if result.1 is some(part) {
    part.value == @value and part.nights.first >= night and part.nights.last <= @nights.last
  }

  before = @nights.between(@nights.first, night - 1)
  after = @nights.between(night, @nights.last)
  (
    before.map(range => Change { ..self, nights: range }),
    after.map(range => Change { ..self, nights: range }),
  )
}

pub spec fn Change.sets(self, night: Int, value: Value) -> Bool {
  @nights.has(night) and @value == value
}

// Whether the change replaces this value, if the night has it.
pub spec fn Change.overwrites(self, night: Int, value: Value) -> Bool {
  @nights.has(night) and @value.field() == value.field()
}

pub spec fn is_set(change: Change?, night: Int, value: Value) -> Bool {
  change is some(it) and it.sets(night, value)
}

pub spec fn sets(changes: [Change], night: Int, value: Value) -> Bool {
  any change in changes { change.sets(night, value) }
}
