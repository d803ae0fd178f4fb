fn Packed.of_list(numbers: [Int]) -> Packed {
  Packed.of(numbers.size, numbers.max() else 0, i => numbers[i])
}

fn Packed.list(self) -> List<Int> { List.filled_by(@size, i => @at(i)) }

test "numbers read back as they were packed" (numbers: List<Number>) {
  plain: List<Int> = numbers.map(number => Int(number))
  expect Packed.of_list(plain).list() == plain
}

test "every width works at every offset in a byte" {
  for width in 0..=max_width {
    largest = (1 << width) - 1
    numbers = List.filled_by(25, i => [largest, 0, largest / 3][i % 3])
    packed = Packed.of_list(numbers)
    expect packed.list() == numbers
    expect packed.size_in_bytes() == 25 * width / 8 + 8
  }
}
