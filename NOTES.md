# Notes

## Rules that must always hold
1. A substitution that I'm given makes the lemma's conclusion and my goal identical.
2. No variable is ever bound to a term that contains it.
3. A search misses no standing lemma that trying every lemma would have found.
4. A derivation with open goals never commits as proved.
5. What I commit is the derivation that began with the last `GOAL` that I sent, and it follows from the lemmas that I applied.
6. Going back to a savepoint gives me exactly what I had there, and a step that's refused changes nothing.
7. A confirmed lemma, proof, withdrawal or restoration is whole and is never lost, and one that's `not_saved` changes nothing. That holds after any crash, and however full the library is.
8. A lemma's name and statement never change, and a proved lemma never goes back to being assumed. Proving one lemma changes no other's proof.
9. No standing lemma ever rests on a withdrawn one, whatever other connections are doing, and after any crash.
10. No lemma ever rests on itself.
11. `because` names all the withdrawn lemmas that a suspended one rests on, and no others.

## Other rules
The owner has decided these:
- There's no quota, so one client can fill the library or the memory.
- Terms are first-order, with no binders, types or equations. So `add(a, b)` doesn't fit `add(b, a)`.
- A lemma whose substitution is over the size limit can't be applied, even if it fits.
- Keeping searches in order of name is worth having each page gather and sort all of the index's candidates again.

Changing the library:
- A withdrawal, a restoration, a repair or a first proof is one change, however many lemmas it affects, and other writes wait for it.
- A repair doesn't keep the old proof, so a later `RESTORE` doesn't bring it back.
- Whether a first proof is circular is judged by the library as it is at the `COMMIT`. So of two lemmas that are proved from each other, only the first to commit is taken.
- With 50,000 lemmas and proofs 10,000 deep, showing, tracing, withdrawing, restoring, repairing and giving a first proof each answer within a few seconds, apart from README.md's limit on proofs that name many lemmas.

Searching:
- Names are ordered by their bytes, so `B` comes before `a`, and `a10` before `a9`.
- Each page of a search sees the lemmas that were stored when that page was asked for.
- A narrow search is no slower for what's withdrawn.
- When memory is short and the index proposes over 5,000 lemmas, a search tries every standing lemma instead. So it may list one as `undecided` that the index would have ruled out.

Sessions and requests:
- A session belongs to its connection, and isn't saved. It ends when that closes, or after 8 hours of silence. It also ends if a line takes over a minute to arrive, or a reply can't be sent for a minute.
- Requests may be sent without waiting, and each is answered before the next is run. Once a reply can't be delivered, the rest aren't run.
- A last line that has no newline isn't run.
- `APPLY` checks `no_session`, `no_lemma`, `not_standing`, `no_goal` and `no_fit`, in that order.
- `COMMIT` leaves the session as it was, whether or not it succeeds.
- Unknowns that are left in a committed statement become the variables V1, V2 and so on, skipping any that it already has.
- Going back drops the later savepoints, so there's no redo.
- Symbols of one name with different numbers of arguments are different symbols.
- Commands may be in either case, but case matters in names. Blank lines are ignored.
- A line that's too long, or doesn't begin with a command, closes the connection. Other errors leave it open.
- The number after an unknown's dot is at most 4294967295. A lemma's unknowns get the one after the highest in use, or the first that's free if that would be too high.
