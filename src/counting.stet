// Facts about counts, for the proofs that nothing is lost or doubled.

// Two lists have the same count if their items pass and fail together.
pub proof fn count_alike<A: Exact, B: Exact>(a: [A], f: fn(A) -> Bool, b: [B], g: fn(B) -> Bool) {
  require a.size == b.size, every i in 0..a.size { f(a[i]) == g(b[i]) }
  claim a.count(f) == b.count(g)

  if a.size > 0 { count_alike(a[..a.size - 1], f, b[..b.size - 1], g) }
}

// The count is 1 if the item at `at` passes, and no other does.
pub proof fn count_one<T: Exact>(xs: [T], at: Int, f: fn(T) -> Bool) {
  require 0 <= at < xs.size, every i in 0..xs.size { f(xs[i]) == (i == at) }
  claim xs.count(f) == 1
}

// The count is over 1 if two different items pass.
pub proof fn count_two<T: Exact>(xs: [T], i: Int, j: Int, f: fn(T) -> Bool) {
  require 0 <= i < xs.size, 0 <= j < xs.size, i != j, f(xs[i]), f(xs[j])
  claim xs.count(f) > 1
}

// If only the items from `start` up to `end` can pass, no more than that many do.
pub proof fn count_within<T: Exact>(xs: [T], start: Int, end: Int, f: fn(T) -> Bool) {
  require 0 <= start <= end,
    every i in 0..xs.size {
      if f(xs[i]) { start <= i < end }
    }

  claim xs.count(f) <= max(min(end, xs.size) - start, 0)

  if xs.size > 0 { count_within(xs[..xs.size - 1], start, end, f) }
}
