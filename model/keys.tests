test "a set covers just the ranges whose keys were all added" (added: List<(u8, u8)>) {
  var set = KeySet(), is_in = List.filled(30, false)
  for (start, extra) in added {
    keys = KeyRange(start % 20, start % 20 + extra % 5 + 1)
    set.add(keys)
    for key in keys.start..keys.end { is_in[key] = true }
  }

  for end in 1..=is_in.size {
    for start in 0..end {
      expect set.covers(KeyRange(start, end)) == is_in[start..end].all(it => it)
    }
  }
}
