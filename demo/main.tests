import system { FakeStdout }

test "the sample shows how a phrase was translated" {
  var stdout = FakeStdout.new()
  index = load(sample)
  with Console = edit stdout { print_search(index, :arabic, "وقف إطلاق النار") }
  expect stdout.out.utf8_lossy() == """
    وقف إطلاق النار: 5 occurrences
      3 × ceasefire
          دعت الأمم المتحدة إلى [وقف إطلاق النار].
          The United Nations called for a [ceasefire].
          دخل [وقف إطلاق النار] حيز التنفيذ فجر الاثنين.
          The [ceasefire] took effect at dawn on Monday.
      1 × truce
          ما زال «[وقف اطلاق النار]» صامدا.
          The “[truce]” is still holding.
      1 × (unclear)
          تم [وقف إطلاق النار] أمس.
          The guns fell silent yesterday.

    """
}

test "a wide search shows its forms, without those that are skipped" {
  var stdout = FakeStdout.new()
  index = load(sample)
  with Console = edit stdout { print_wide_search(index, :arabic, "لبنان", ["للبنان"]) }
  expect stdout.out.utf8_lossy() == """
    لبنان: 2 occurrences
      2 × Lebanon
          زار الوفد [لبنان].
          The delegation visited [Lebanon].
          اتفقت سوريا [ولبنان].
          Syria and [Lebanon] agreed.
      Forms:
        1 × لبنان
        1 × ولبنان

    """
}

test "a bad line is reported by its number" {
  line = each("لا\tno", "لا\tno\t0:0", "لا\tno\t0-1")
  expect load("نعم\tyes\t0-0\n{line}\n") fails BadLine { number: 2, .. }
}
