// A value that only proofs can read, in a type whose other fields tests can still compare.
pub type Unseen<T> { held: ProofOnly<T> }

pub inline fn Unseen.of(value: ProofOnly<T>) -> Unseen<T> { Unseen { held: value } }

pub inline fn Unseen.value(self) -> ProofOnly<T> { @held }

// So a claim has to compare their values, or use `identical`.
pub Unseen<T> is Equal {
  fn equals(self, _other: Self) -> Bool { true }
}
