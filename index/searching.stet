// Makes the report on a phrase. It tallies the hits, groups them into translations, and quotes the
// first few of each.
import unicode
import ../precedent { Report, Unclear }
import ./corpus { Corpus }
import ./dropping { Prefixes }
import ./grouping
import ./parallel_tally
import ./quoting
import ./tally { Hits, Query }
import ./true_report

pub fn search(source: Corpus, target: Corpus, phrase: Str, max_examples: Size) -> Report {
  proved require corpus.are_paired(source, target)

  claim result.counted() == result.occurrences
  claim if unicode.words(phrase) returns typed and source.find(typed) returns found {
    true_report.is_report_on(
      Hits { source, target, size: typed.size, starts: found, prefixes: Prefixes() },
      result,
    )
  }

  words = unicode.words(phrase)
  prefixes = Prefixes()
  report_on(Query { source, target, size: words.size, prefixes, max_examples }, source.find(words))
}

// `starts` has the positions of the phrase, in any order.
pub fn report_on(query: Query, take starts: List<u32>) -> Report {
  proved require corpus.are_paired(query.source, query.target)

  claim result.counted() == result.occurrences
  claim true_report.is_report_on(query.hits(old starts), result)

  occurrences = starts.size
  if occurrences == 0 {
    return Report { occurrences, translations: [], unclear: Unclear { count: 0, examples: [] } }
  }

  hits: ProofOnly<Hits> = proof_only(query.hits(starts))
  counts = parallel_tally.count(query, starts)
  (translations, groups) = grouping.translations_of(query.target, counts.variants)
  var report = Report {
    occurrences,
    translations,
    unclear: Unclear { count: counts.unclear_count, examples: [] },
  }

  quoting.add_examples(query, counts, groups, hits, edit report)
  prove true_report.is_report_on(hits, report)
  report.translations.sort_by(translation => -translation.count)
  report
}
