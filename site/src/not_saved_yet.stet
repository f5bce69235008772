// The line that stays up while something of one kind isn't stored.

pub type Kind = changes | solutions | tries

// A screen reader announces it only for the kinds that also make the browser ask before leaving.
pub view NotSavedYet(kind: Kind) {
  <p class="unsaved of-{kind.name}" role={if kind != :tries { "status" }}>
    "Some {kind.name} aren't saved yet."
  </p>
}
