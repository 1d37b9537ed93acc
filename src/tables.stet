// Builds the lookup tables that are worked out at build time. An array needs no test of its size.

pub fn of<T: Plain, size>(item: fn(Int) -> T) -> [T; size] {
  var items = [item(0); size]
  for index in 1..size { items[index] = item(index) }
  items
}
