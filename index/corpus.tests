import ./writer { corpus_of }

test "a phrase is found however it's written, but not across sentences" {
  corpus = corpus_of(["The talks ended", "Talks ended. THE  TALKS, then the", "talks"])
  expect corpus.find(["the", "talks"]).sorted() == [1, 7]
  expect corpus.find(["talks"]).sorted() == [2, 5, 8, 12]
  expect corpus.find(["ended", "talks"]) == [] and corpus.find(["talks", "talks"]) == []
  expect corpus.find(["the", "war"]) == [] and corpus.find([]) == []
}

test "occurrences may overlap" {
  expect corpus_of(["no no no"]).find(["no", "no"]).sorted() == [1, 2]
}

test "a corpus may be empty" {
  expect corpus_of([]).find(["a"]) == [] and corpus_of([]).sentence_count() == 0
}

test "any sentence reads back byte for byte" (sentences: List<Text>) {
  corpus = corpus_of(sentences)
  expect corpus.sentence_count() == sentences.size and corpus.check_sorted()
  for number, sentence in sentences {
    positions = corpus.sentence(number)
    expect corpus.quotes([number], _ => none)[0].text == sentence
    for at in positions.start..positions.end { expect corpus.sentences_at([at]) == [number] }
  }
}

fn spelling_of_whole(sentence: Text) -> Text {
  corpus = corpus_of([sentence])
  whole = [Span { start: 1, end: corpus.sentence(0).end }]
  decoded = corpus.decode(whole)
  corpus.spell(whole, decoded)[0].text
}

test spelling_of_whole {
  "Gaza. "               => "Gaza"
  "(“United Nations”),"  => "United Nations"
  "«الأُمم المتحدة»،"     => "الأُمم المتحدة"
  "Washington, D.C.,"    => "Washington, D.C."
  "3.5."                 => "3.5"
  "example.com."         => "example.com"
  "“Lebanon’s army”."    => "Lebanon’s army"
  "United Nations (UN)," => "United Nations (UN)"
  "«حماس» الفلسطينية."   => "«حماس» الفلسطينية"
  "yes ,"                => "yes ,"
  "..."                  => "..."
}
