test "it numbers runs as a Map would" (drawn: List<List<u32>>) {
  once = drawn + List.filled_by(20, size => List.filled(size, u32(0)))
  var runs = Runs(0), model = Map<List<u32>, Int>()
  for run in once + once {
    expect runs.number(run.size, i => run[i]) == model.get_or_insert(run, model.size)
  }
}
