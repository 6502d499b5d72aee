// Makes the lists whose sizes the plan chooses.

// Returns `size` zeros that are already in memory. With `List.filled(size, 0)`, the operating
// system would only look for each page in the tick that first wrote to it, and might have none
// left.
pub fn zeros<T: Plain>(size: Size, zero: T) -> List<T> {
  var items = List.filled(size, zero)
  items.fill(zero)  // test/fixed_memory.stet checks that this isn't optimized away.
  items
}
