part of assignment

// If just one item fails a test, then removing it leaves those that pass.
proof fn removing_is_filtering<T: Exact>(items: [T], at: Int, is_kept: fn(T) -> Bool) {
  require 0 <= at < items.size
  require every i, item in items { is_kept(item) == (i != at) }
  claim identical(items.without(at), items.filter(is_kept))

  if at < items.size - 1 { removing_is_filtering(items[..items.size - 1], at, is_kept) }
}
