// Follows chains of links, such as one booking's clash with another.

// The sources, and every item that a chain of links leads to from one of them.
pub fn reached<T: Copy>(
  items: [T],
  is_source: fn(T) -> Bool,
  are_linked: fn(T, T) -> Bool,
) -> List<T> {
  var found = List<T>(), rest = List<T>()
  for item in items {
    if is_source(item) { found.push(item) } else { rest.push(item) }
  }

  var done = 0
  while done < found.size {
    for item in replace(edit rest, []) {
      if are_linked(found[done], item) { found.push(item) } else { rest.push(item) }
    }

    done += 1
  }

  found
}
