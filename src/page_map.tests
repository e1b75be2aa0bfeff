import random

test "it acts as std's map does" (seed: Int) {
  var rng = random.new(seed), map = PageMap<Int>.new(), model = Map<PageId, Int>()
  numbers = each(3, 40)
  for step in 0..600 {
    page = PageId { file: u32(rng.below(3)), number: u32(rng.below(numbers)) }
    expect map.get(page) == model.get(page)
    if rng.below(3) == 0 {
      expect map.remove(page) == model.swap_remove(page)
    } else if not model.has(page) {
      expect map.add(page, step) == model.position_or_insert(page, step)
    }
  }

  expect map.pages == model.keys()
}
