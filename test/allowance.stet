// The memory that README.md says to allow, for the scripts that check it.
const readme: [u8] = embed "../README.md"

const mb_per_million = 200

pub fn allowed_mb(ranges: Int) -> Int {
  if not readme.contains("{mb_per_million} MB of memory for each million ranges") {
    panic("README.md gives another figure")
  }

  (mb_per_million * ranges).ceil_div(1_000_000)
}
