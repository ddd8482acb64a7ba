// How many grants and withdrawals one page of a list or an audit can take on. A request has 256 MiB
// and 30 s, and a customer's history can be long.
//
// Memory limits the facts that are held at once: `max_held`, or `max_history` for a single history.
// A list holds all of a page's facts at once, so `max_held` is what ends its page.
//
// An audit can work through a page in batches, each of which fits in memory. So it's time that ends
// its page, when it would load more than `max_loaded` or go through more than `max_reviewed`. It
// also ends before a history that's over `max_history`, which may not fit even in a batch of its
// own.
//
// A page's first customer or message is taken on whatever its size, so that pages always advance.
// README.md gives all four numbers.

// This many fit in a request's memory, even with the longest ids.
pub const max_held = 150_000

// So does one history of this many, with no others beside it.
pub const max_history = 200_000

// An audit's page has time to load this many, a batch at a time.
pub const max_loaded = 1_000_000

// A history is loaded once, but gone through for each of its customer's messages. Going through
// this many takes under a second.
pub const max_reviewed = 2_000_000

// Tries all `size` of a page's items, and then fewer and fewer from the first. Returns the first
// result that fits, and how many items it's for. `within_limit` returns none if that many don't
// fit. The last resort is `without_limit`, which is only given one item, or none if there are none.
pub inline fn shrink_to_fit<T, E>(
  size: Size,
  within_limit: fn(Size) -> T? fails E,
  without_limit: fn(Size) -> T fails E,
) -> (T, Size) {
  var count: Size = size
  while count > 1 {
    if take within_limit(count) is some(fitted) { return (fitted, count) }

    // Each miss reads up to the limit for nothing. From 1,000 items, quartering misses at most five
    // times, where halving could miss ten, and it leaves at least a quarter of what would fit.
    count = count.ceil_div(4)
  }

  (without_limit(count), count)
}
