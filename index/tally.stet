// Counts the occurrences of a phrase by what they were translated as.
import ./corpus { Corpus }
import ./span { Span }

// One way of writing a translation, and how often it was used.
pub data Spelling { text: Text, count: Size }

// Where a phrase is, and where its translation is, or none if that's unclear.
pub data Occurrence { phrase: Span, stretch: Span? }

// The occurrences whose translations have the same keys. The first few are kept as examples.
pub data Group {
  count: Size = 0,
  spellings: Map<Text, Int> = Map(),
  examples: List<Occurrence> = [],
}

// Where to count a stretch: positions in a Tally's groups, and in that group's spellings.
type Place { group: Size, spelling: Size }

pub type Tally {
  max_examples: Size,
  // These are in the order that they were first seen.
  pub readonly groups: Map<List<u32>, Group> = Map(),
  pub readonly unclear: Group = Group {},
  // Most stretches repeat an earlier one form for form, and so need only one lookup.
  places: Map<List<u32>, Place> = Map(),
  scratch: List<u32> = [],
}

// The number of occurrences that have been counted under some translation.
pub spec fn Tally.translated(self) -> Int { @groups.values().sum(group => group.count) }

pub fn Tally.new(max_examples: Size) -> Tally { Tally { max_examples } }

// Counts one occurrence, whose stretch is in `target`.
pub fn Tally.count(edit self, target: Corpus, occurrence: Occurrence) {
  claim @unclear.count == old @unclear.count + Int(occurrence.stretch is none)
  claim @translated() == (old self).translated() + Int(occurrence.stretch is not none)

  stretch = occurrence.stretch else return @unclear.add(occurrence, @max_examples)
  place = @place_of(target, stretch)
  edit group = @groups.value_at(place.group)
  group.add(occurrence, @max_examples)
  group.spellings.value_at(place.spelling) += 1
}

inline fn Group.add(edit self, occurrence: Occurrence, max_examples: Size) {
  if @count < max_examples { @examples.push(occurrence) }
  @count += 1
}

fn Tally.place_of(edit self, target: Corpus, stretch: Span) -> Place {
  claim @translated() == (old self).translated()

  @scratch.clear()
  for at in stretch.start..stretch.end { @scratch.push(target.form_at(at)) }
  if @places.get(@scratch) is some(known) { return known }

  group = @groups.position_or_insert(@scratch.map(form => target.key_of(form)), Group {})
  spelling = @groups.value_at(group).spellings.position_or_insert(target.wording(stretch), 0)
  @places[@scratch] = Place { group, spelling }
  Place { group, spelling }
}

// A tie goes to the one that was seen first.
pub fn Group.commonest_spellings(self) -> List<Spelling> {
  @spellings.map((text, count) => Spelling { text, count }).sorted_by(spelling => -spelling.count)
}
