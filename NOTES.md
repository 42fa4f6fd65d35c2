# Notes

## Open questions
- **Who may write?** SPEC.md names no accounts, so there's no sign-in. Anyone who can reach the port can store a lemma, and can fill the library.
- **Can a lemma be withdrawn?** SPEC.md doesn't say. Proofs rest on earlier lemmas, so none is ever changed or removed, even one with a typing mistake.
- **Is a stored lemma true?** The server can't know. One that's stored without a derivation is marked `assumed`, and `proved` means that it follows from the lemmas that were applied.
- **Which logic?** Terms are first-order, with no binders, types or equations. So `add(a, b)` doesn't fit `add(b, a)`.

## Rules that must always hold
1. A substitution that I'm given makes the lemma's conclusion and my goal identical.
2. No variable is ever bound to a term that contains it.
3. A search misses no lemma that trying every lemma would have found.
4. A derivation with open goals never commits as proved.
5. What I commit follows from the lemmas that I applied.
6. Going back to a savepoint gives me exactly what I had there, and a step that's refused changes nothing.
7. A lemma that the server has confirmed is never lost or changed.

## Other rules
- A session belongs to its connection, and isn't saved. It ends when that closes, or after 8 hours of silence.
- `COMMIT` leaves the session as it was, whether or not it succeeds.
- Unknowns that are left in a committed statement become the variables V1, V2 and so on, skipping any that it already has.
- Going back drops the later savepoints, so there's no redo.
- Symbols of one name with different numbers of arguments are different symbols.
- Commands may be in either case, but case matters in names. Blank lines are ignored.
- A line that's too long, or doesn't begin with a command, closes the connection. Other errors leave it open.
- Each page of a search sees the lemmas that were stored when that page was asked for.
- The number after an unknown's dot is at most 4294967295. A lemma's unknowns get the one after the highest in use, or the first that's free if that would be too high.
