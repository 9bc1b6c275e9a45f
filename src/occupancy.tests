test "the lowest bucket is that of a plain set" (toggles: List<Bucket>) {
  var occupancy = Occupancy.new(), model = Set<Bucket>()

  // The second pass empties the set again.
  for bucket in toggles + toggles {
    if model.has(bucket) {
      occupancy.remove(bucket)
      model.swap_remove(bucket)
    } else {
      occupancy.add(bucket)
      model.add(bucket)
    }

    expect occupancy.lowest() == model.keys().min()
  }
}
