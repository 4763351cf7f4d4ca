// The memory that README.md says to allow, for the scripts that check it.
const readme: [u8] = embed "../README.md"

const base_mb = 100
const mb_per_partner = 2
const mb_per_million = 400

// `ranges` includes what `for_names` gives for each room and each named hotel.
pub fn allowed_mb(partners: Int, ranges: Int) -> Int {
  for figure in [
    "{mb_per_million} MB of memory for each million ranges",
    "{base_mb} MB for the server and {mb_per_partner} MB for each partner",
  ] {
    if not readme.contains(figure) { panic("README.md doesn't say {figure}") }
  }

  base_mb + mb_per_partner * partners + (mb_per_million * ranges).ceil_div(1_000_000)
}

// How many ranges a room or a hotel counts as, if its name and its partner's have this size in all.
pub fn for_names(size: Int) -> Int { 5 + size / 10 }
