pub fn of(list: [Text]) -> Texts {
  Texts(
    concat([list.join(""), " ".repeat(padding)]),
    List.filled_by(list.size + 1, n => Size(list[..n].sum(text => text.size))),
  )
}

pub fn list_of(texts: Texts) -> List<Text> { List.filled_by(texts.count(), n => texts.at(n)) }

test "texts read back" (list: List<Text>) { expect list_of(of(list)) == list }
