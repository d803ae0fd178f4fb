// All that has been added in one language. Only proofs can read it, so it takes no room, and the
// claims about the index say that it holds just this.
import ./links { Ends, Side }
import ./unseen { Unseen }

// `side` says which end of the links this language is.
pub type Ledger {
  all_links: Unseen<List<Ends>>,
  texts: Unseen<List<List<u8>>>,
  pub readonly side: Side,
}

pub fn Ledger.new(side: Side) -> Ledger {
  Ledger { all_links: Unseen.of(proof_only([])), texts: Unseen.of(proof_only([])), side }
}

pub inline fn Ledger.is_arabic(self) -> Bool { @side == links.arabic_side }

pub spec fn Ledger.links(self) -> [Ends] { @all_links.value() }

pub spec fn Ledger.sentences(self) -> [List<u8>] { @texts.value() }

pub inline fn Ledger.record(edit self, sentence: Str, added: ProofOnly<List<Ends>>) {
  claim @links() == (old self).links() + added,
    @sentences() == (old self).sentences() + [sentence.bytes]
  claim @side == old @side

  @all_links = Unseen.of(proof_only(@links() + added))
  @texts = Unseen.of(proof_only(@sentences() + [sentence.bytes]))
}
