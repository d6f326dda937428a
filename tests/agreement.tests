import random
import teaser { Limits }
import ./model { whole_page_teaser }
import ./pages { download, messy_page }

test "stopping at the signal gives the teaser of the whole page, for any chunks" (seed: u32) {
  var rng = random.new(seed)
  for _ in 0..5 {
    page = messy_page(edit rng)
    limits = Limits { headline: rng.below(30), paragraph: rng.below(100) }
    (found, _) = download(page, limits, edit rng)
    expect found == whole_page_teaser(page, limits)
  }
}
