// Keeps the list of hotels that each partner sells.
part of state

// ## Lists

// Whether naming this hotel would take the partner's list over its quota.
pub spec fn State.is_list_full(self, partner: Text, hotel: Hotel) -> Bool {
  hotel != hotels.others
    and @contracts.row((partner, hotel)) is none
    and @contracts.count_in(:under(partner))
      >= max_hotels + if @contracts.row((partner, hotels.others)) is none { 0 } else { 1 }
}

fn State.named_count(self, partner: Text) -> Int {
  @contracts.count_under(partner) - if @contracts.has((partner, hotels.others)) { 1 } else { 0 }
}

fn State.contract_for_others(self, partner: Text) -> Contract {
  @contracts.get((partner, hotels.others)) else :granted
}

// Returns `*`, and then the named hotels in order.
pub fn State.hotel_list(self, partner: Text) -> List<(Text, Contract)> {
  if not @partners.has(partner) { fail Refusal.missing }

  var list: List<(Text, Contract)> = [(hotels.others, @contract_for_others(partner))]
  for ((_, hotel), contract) in @contracts.all().under(partner).to_list() {
    if hotel != hotels.others { list.push((hotel, contract)) }
  }

  list
}

// ## GRANT and WITHDRAW

// Whether just this line of the partner's list has changed.
pub spec fn State.has_listed(
  self,
  before: State,
  partner: Text,
  hotel: Hotel,
  contract: Contract,
) -> Bool {
  every key: (Text, Text) {
    @contracts.row(key)
      == if key == (partner, hotel) { some(contract) } else { before.contracts.row(key) }
  }
}

pub fn State.set_contract(edit self, partner: Text, hotel: Hotel, contract: Contract) {
  claim if not (old self).has_partner(partner) {
    fails :missing
  } else if (old self).is_list_full(partner, hotel) {
    fails :full
  } else {
    succeeds and @has_listed(old self, partner, hotel, contract)
  }

  if not @partners.has(partner) { fail Refusal.missing }
  is_new = hotel != hotels.others and not @contracts.has((partner, hotel))
  if is_new and @named_count(partner) >= max_hotels { fail Refusal.full }

  @contracts.put((partner, hotel), contract)
}
