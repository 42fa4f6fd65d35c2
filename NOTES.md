# Notes

## Open questions
- **Who may write?** SPEC.md names no accounts, so there's no sign-in. Anyone who can reach the port can store a lemma, and can fill the library.
- **Can a lemma be withdrawn?** SPEC.md doesn't say. Proofs rest on earlier lemmas, so none is ever changed or removed, even one with a typing mistake.
- **Is a stored lemma true?** The server can't know. One that's stored without a derivation is marked `assumed`, and `proved` means that it follows from the lemmas that were applied.
- **Which logic?** Terms are first-order, with no binders, types or equations. So `add(a, b)` doesn't fit `add(b, a)`.

## Rules that must always hold
1. A substitution that I'm given makes the lemma's conclusion and my goal identical.
2. No variable is ever bound to a term that contains it.
3. A search misses no lemma that trying every lemma would have found.
4. A derivation with open goals never commits as proved.
5. What I commit follows from the lemmas that I applied.
6. Going back to a savepoint gives me exactly what I had there, and a step that's refused changes nothing.
7. A lemma that the server has confirmed is never lost or changed.
