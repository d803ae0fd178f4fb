fn Packed.list(self) -> List<Int> { List.filled_by(@size, i => @at(i)) }

test "numbers read back as they were packed" (numbers: List<Number>) {
  plain: List<Int> = numbers.map(number => Int(number))
  expect Packed.of_list(plain).list() == plain
}

test "every width works at every offset in a byte" {
  for width in 0..=max_width {
    largest = (1 << width) - 1
    numbers = List.filled_by(25, i => [largest, 0, largest / 3][i % 3])
    packed = Packed.of_list(numbers)
    expect packed.list() == numbers
    expect packed.size_in_bytes() == 25 * width / 8 + 8
  }
}

test "partition_point finds the boundary wherever it is" {
  for boundary in 0..12 {
    expect partition_point(3, 9, at => at < boundary) == boundary.clamp(3, 9)
  }

  expect partition_point(4, 4, _ => true) == 4
}
