# Notes

## Open questions
- **Who may write?** SPEC.md names no accounts, so there's no sign-in. Anyone who can reach the port can store a lemma, and can fill the library.
- **Can a lemma be withdrawn?** SPEC.md doesn't say. Proofs rest on earlier lemmas, so none is ever changed or removed, even one with a typing mistake.
- **Is a stored lemma true?** The server can't know. One that's stored without a derivation is marked `assumed`, and `proved` means that it follows from the lemmas that were applied.
- **Which logic?** Terms are first-order, with no binders, types or equations. So `add(a, b)` doesn't fit `add(b, a)`.
- **How much may one client use?** There are no quotas. Given a large lemma, under 1 KB of requests makes a session hold 45 MB, though connections are admitted at 1 MB each. When memory runs short, large sessions are cut off with no reply. One finished session can also `COMMIT` a 400 KB lemma under name after name, which filled a 512 MB server for good in 2 seconds. The alternatives are sign-in with quotas, or far fewer connections and smaller limits.
- **Are 4,000 symbols enough?** SPEC.md gives no limit, but a substitution can double with each unknown. A lemma whose substitution is over the limit is listed as `undecided` and can't be applied, even if it fits. Lifting that needs terms with shared parts, in the replies too.
- **How large will the library be?** Each page gathers and sorts all of the index's candidates again. With 200,000 lemmas, a narrow search takes 4 ms, but each of the 360 or so pages of `FIND ?x` takes about a second. Listing in the tree's order would avoid that, but give up the order by name.

## Rules that must always hold
1. A substitution that I'm given makes the lemma's conclusion and my goal identical.
2. No variable is ever bound to a term that contains it.
3. A search misses no lemma that trying every lemma would have found.
4. A derivation with open goals never commits as proved.
5. What I commit follows from the lemmas that I applied.
6. Going back to a savepoint gives me exactly what I had there, and a step that's refused changes nothing.
7. A lemma that the server has confirmed is never lost or changed.

## Other rules
- A session belongs to its connection, and isn't saved. It ends when that closes, or after 8 hours of silence. It also ends if a line takes over a minute to arrive, or a reply can't be sent for a minute.
- Requests may be sent without waiting, and each is answered before the next is run. Once a reply can't be delivered, the rest aren't run.
- `COMMIT` leaves the session as it was, whether or not it succeeds.
- Unknowns that are left in a committed statement become the variables V1, V2 and so on, skipping any that it already has.
- Going back drops the later savepoints, so there's no redo.
- Symbols of one name with different numbers of arguments are different symbols.
- Commands may be in either case, but case matters in names. Blank lines are ignored.
- A line that's too long, or doesn't begin with a command, closes the connection. Other errors leave it open.
- Each page of a search sees the lemmas that were stored when that page was asked for.
- The number after an unknown's dot is at most 4294967295. A lemma's unknowns get the one after the highest in use, or the first that's free if that would be too high.
