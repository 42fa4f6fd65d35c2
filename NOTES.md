# Notes

## Rules that must always hold
1. A substitution that I'm given makes the lemma's conclusion and my goal identical.
2. No variable is ever bound to a term that contains it.
3. A search misses no standing lemma that trying every lemma would have found.
4. A derivation with open goals never commits as proved.
5. What I commit follows from the lemmas that I applied.
6. Going back to a savepoint gives me exactly what I had there, and a step that's refused changes nothing.
7. A confirmed lemma's name and statement are never lost or changed, and no confirmed withdrawal, restoration or new proof is lost.
8. No standing lemma ever rests on a withdrawn one, whatever other connections are doing, and after any crash.
9. No lemma ever rests on itself.
10. Once a lemma is confirmed as proved, it never goes back to being assumed, even after a crash.
11. Proving a lemma changes no statement, and no other lemma's proof.
12. `COMMIT` stores only a derivation that began with the last `GOAL` that I sent.
13. A confirmed withdrawal is whole and lasts, and one that's `not_saved` changes nothing, however full the library is.
14. `because` names all the withdrawn lemmas that a suspended one rests on, and no others.

## Other rules
The owner has decided these:
- Callers are trusted, so there's no sign-in or quota, and anyone may store, withdraw or restore a lemma. One client can fill the library or the memory, and a session that needs more than is left is ended.
- `assumed` marks a lemma that has been given no derivation so far, and `proved` means that it follows from the lemmas that were applied. Neither says that it's true.
- Terms are first-order, with no binders, types or equations. So `add(a, b)` doesn't fit `add(b, a)`.
- The limit is 4,000 symbols. A lemma whose substitution is over it is listed as `undecided` and can't be applied, even if it fits.
- Searches are in order of name, though each page then gathers and sorts all of the index's candidates again.

Withdrawing and repairing:
- A lemma is `withdrawn` from its `WITHDRAW` until its `RESTORE`. Otherwise it's `suspended` while it rests on a withdrawn one, and else `standing`. Only standing lemmas are found, applied or named in a new proof.
- `COMMIT` checks `open_goals`, then `not_standing`, then `name_taken`. It may replace the proof of a suspended lemma that has exactly its statement. The old proof isn't kept, so a later `RESTORE` doesn't bring it back.
- A withdrawal, a restoration or a repair is one change, however many lemmas it affects, and other writes wait for it.
- `APPLY` checks `no_session`, then `no_lemma`, then `not_standing`, and then the goal.
- With 50,000 lemmas and proofs 10,000 deep, showing, tracing, withdrawing, restoring and repairing each answer within a few seconds, and a narrow search is no slower for what's withdrawn.

Proving a lemma that was assumed:
- `COMMIT` may also name a standing, assumed lemma that has exactly its statement, unless the proof rests on that lemma. That's judged by the library as it is at the `COMMIT`, and not at each `APPLY`. So of two lemmas that are proved from each other, only the first to commit is taken.
- It changes no lemma's state. With 50,000 lemmas it answers within a few seconds, and other writes wait for it.

Sessions and requests:
- A session belongs to its connection, and isn't saved. It ends when that closes, or after 8 hours of silence. It also ends if a line takes over a minute to arrive, or a reply can't be sent for a minute.
- Requests may be sent without waiting, and each is answered before the next is run. Once a reply can't be delivered, the rest aren't run.
- `COMMIT` leaves the session as it was, whether or not it succeeds.
- Unknowns that are left in a committed statement become the variables V1, V2 and so on, skipping any that it already has.
- Going back drops the later savepoints, so there's no redo.
- Symbols of one name with different numbers of arguments are different symbols.
- Commands may be in either case, but case matters in names. Blank lines are ignored.
- A line that's too long, or doesn't begin with a command, closes the connection. Other errors leave it open.
- When memory is short and the index proposes over 5,000 lemmas, a search tries every lemma instead. So it may list one as `undecided` that the index would have ruled out.
- Each page of a search sees the lemmas that were stored when that page was asked for.
- The number after an unknown's dot is at most 4294967295. A lemma's unknowns get the one after the highest in use, or the first that's free if that would be too high.
