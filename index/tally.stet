// Counts the occurrences of a phrase by what they were translated as.
import ./corpus { Corpus }
import ./span { Span }

// One way of writing a translation, and how often it was used.
pub data Spelling { text: Text, count: Size }

// The occurrences whose translations have the same keys.
pub data Group { count: Size = 0, spellings: Map<Text, Int> = Map() }

// Where to count a stretch: positions in a Tally's groups, and in that group's spellings.
type Place { group: Size, spelling: Size }

pub type Tally {
  // These are in the order that they were first seen.
  pub readonly groups: Map<List<u32>, Group> = Map(),
  pub readonly unclear: Group = Group {},
  // Most stretches repeat an earlier one form for form, and so need only one lookup.
  places: Map<List<u32>, Place> = Map(),
  scratch: List<u32> = [],
}

pub fn Tally.new() -> Tally { Tally {} }

// Counts one occurrence, whose translation is this stretch of `target`, or none if it's unclear.
pub fn Tally.count(edit self, target: Corpus, stretch: Span?) {
  positions = stretch else {
    @unclear.count += 1
    return
  }

  place = @place_of(target, positions)
  edit group = @groups.value_at(place.group)
  group.count += 1
  group.spellings.value_at(place.spelling) += 1
}

fn Tally.place_of(edit self, target: Corpus, stretch: Span) -> Place {
  @scratch.clear()
  for at in stretch.start..stretch.end { @scratch.push(target.form_at(at)) }
  if @places.get(@scratch) is some(known) { return known }

  group = @groups.position_or_insert(@scratch.map(form => target.key_of(form)), Group {})
  spelling = @groups.value_at(group).spellings.position_or_insert(target.wording(stretch), 0)
  @places[@scratch] = Place { group, spelling }
  Place { group, spelling }
}

// A tie goes to the one that was seen first.
pub fn Group.commonest_spellings(self) -> List<Spelling> {
  @spellings.map((text, count) => Spelling { text, count }).sorted_by(spelling => -spelling.count)
}
