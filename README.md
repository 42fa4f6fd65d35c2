# Lemma search by shape

A TCP server that finds a lemma by the shape of what it concludes. Store lemmas, state a goal, and ask which lemmas unify with it. Apply one to trade the goal for its premises, go back if that was a dead end, and commit the finished derivation as a new lemma. A lemma can be assumed first and proved later. A mistaken one can be withdrawn, and what rested on it proved afresh.

    stet build
    tmp/main --listen 127.0.0.1:7000 --data data

Connect with any line-based client, such as `nc 127.0.0.1 7000`. There's no sign-in, so listen only where you trust the callers. Here `>` marks what you type:

    > ADD le_succ le(N, s(N))
    OK
    > ADD le_trans le(X, Y), le(Y, Z) => le(X, Z)
    OK
    > GOAL le(A, B) => le(A, s(B))
    savepoint 0 le(A, B) => le(A, s(B))
    goal 1 le(A, s(B))
    OK
    > SEARCH
    match le_trans ?X.1 = A; ?Z.1 = s(B)
    OK
    > APPLY le_trans
    unifier ?X.1 = A; ?Z.1 = s(B)
    savepoint 1 le(A, B) => le(A, s(B))
    goal 1 le(A, ?Y.1)
    goal 2 le(?Y.1, s(B))
    OK
    > USE 1
    unifier ?Y.1 = B
    savepoint 2 le(A, B) => le(A, s(B))
    goal 1 le(B, s(B))
    OK
    > COMMIT le_step
    ERR open_goals the derivation still has open goals
    > APPLY le_succ
    unifier ?N.1 = B
    savepoint 3 le(A, B) => le(A, s(B))
    OK
    > COMMIT le_step
    lemma le_step le(A, B) => le(A, s(B))
    proved le_trans le_succ
    OK

## Terms
- A **symbol**, such as `0`, `le` or `nat.add`, may take arguments.
- A **variable** begins with a capital, and means "for all". So in a goal it's fixed, and `even(0)` doesn't prove `even(N)`.
- An **unknown**, such as `?n`, is a blank for unification to fill in. Each use of a lemma turns its variables into new unknowns, so `X` appears as `?X.1` or `?X.2`.

A statement is `conclusion`, or `premise, premise => conclusion`. Names are made of ASCII letters, digits, `_` and `'`, and a symbol's or a lemma's may have dots.

## Commands
| Request | What it does |
|-|-|
| `ADD name statement` | Stores a lemma, marked `assumed`. It can't have unknowns. |
| `SHOW name` | Shows a lemma, what it was proved from, and its state unless it's standing. After `suspended` comes a line such as `because pa t1`, with every withdrawn lemma that it rests on, in order of name. |
| `FIND term [FROM name]` | Lists the standing lemmas whose conclusions unify with the term. |
| `BASIS name [FROM name]` | Lists the assumed lemmas that it rests on, as `basis name state`. An assumed lemma lists itself. |
| `DEPENDENTS name [FROM name]` | Lists the lemmas that rest on it, as `dependent name state`. |
| `WITHDRAW name` | Withdraws a lemma. It replies `changed N`, where N counts the lemmas whose state changed. |
| `RESTORE name` | Undoes that, and replies the same way. |
| `GOAL statement` | Starts a derivation, whose hypotheses are the premises. It ends any earlier one, even if it's refused, and the commands below then give `ERR no_session` until a `GOAL` succeeds. |
| `GOALS` | Shows the savepoint's number, the statement and the open goals. |
| `SEARCH [goal] [FROM name]` | Does a `FIND` for an open goal. |
| `APPLY name [goal]` | Replaces a goal with the lemma's premises, and makes a savepoint. |
| `USE hypothesis [goal]` | Closes a goal with a hypothesis, and makes a savepoint. |
| `BACK [savepoint]` | Goes back one step, or to that savepoint. |
| `COMMIT name` | Stores the statement, marked `proved`, if no goal is open and each lemma that was applied is standing. The name is new, or that of a lemma to repair or to prove, as below. |

The commands above `GOAL` need no derivation, and leave the session alone. Goals and hypotheses are numbered from 1, and the first goal is the default. A reply is any lines of data, and then either `OK` or `ERR word message`. After `ERR maybe_saved`, `ERR full` or no reply, send the `ADD` or `COMMIT` again, and if the name is taken, use `SHOW` to see whether the lemma and its proof are yours. `WITHDRAW` and `RESTORE` are safe to send again, and give `changed 0` if there's nothing to do.

A search lists `match name substitution` in order of name. A long list stops at `more name`, and the same request with `FROM name` continues it. A search that runs out of time stops the same way, even if it has no match yet, or gets `ERR timed_out` if it got nowhere. `undecided name` means that the substitution grew too large to tell whether that lemma fits.

A name may have 100 characters, and a line 512 KiB. A statement, a substitution and the list of open goals may each have 4,000 symbols, and a session's savepoints 250,000 in all. A search, a step, `SHOW`, `BASIS` or `DEPENDENTS` may take 30 seconds.

## Withdrawing and repairing
A lemma **rests on** the lemmas that its proof names, and on all that those rest on. It's in one of three states:
- `withdrawn`, if it was named in a `WITHDRAW` and not restored since;
- `suspended`, if it isn't withdrawn, but rests on one that is;
- `standing` otherwise.

Searches list only standing lemmas, and `APPLY` refuses any other, as in `ERR not_standing le_step is suspended`. An open derivation may go on. But while a lemma that it has applied isn't standing, `COMMIT` gives that error for the earliest of them. `BASIS` and `DEPENDENTS` cover lemmas in any state, in order of name, and stop at `more name` after 5,000.

A name stays taken in every state. But `COMMIT` may name a suspended lemma that has exactly the same statement, with the same variable names and order of premises. The new proof replaces the old, which brings back all that was suspended only through that lemma.

Data from before `WITHDRAW` existed opens as it is. Once a lemma has been withdrawn, those earlier builds may refuse to open it.

## Proving a lemma that was assumed
`COMMIT` may also name a standing, assumed lemma that has exactly the same statement, even one that an earlier build saved. The lemma becomes `proved`, and in every `BASIS` the assumptions of its proof take its place. From then on it can be suspended and repaired like any other proved lemma. The name is still taken if the statement differs, or the lemma is withdrawn, or it's standing and already proved.

The proof can't apply the lemma itself, or one that rests on it. Searches list those lemmas and `APPLY` takes them, since a derivation has no name yet, but `COMMIT pr` then gives `ERR name_taken this proof rests on pr itself`. `DEPENDENTS pr` shows which others to avoid.

## When the server is full
The library is kept in memory. The limit is the machine's, or `STET_MEMORY`, as in `STET_MEMORY=200M`. A change that's refused for lack of memory or disk gets `ERR not_saved the server has no room`. It changes nothing, and its session carries on. A full disk can refuse any change.

Once the library takes 74% of the memory limit, `ADD` is refused, and so is any `COMMIT` but a repair. `WITHDRAW` and `RESTORE` still work, within these limits:
- At 200 MB, about 10,000 lemmas may rest on the one that's named if their names have 10 characters, or 4,000 if they have 100. That grows with the memory limit, and holds for a repair too.
- Withdrawn and suspended lemmas take up room themselves. From 75%, one withdrawal may suspend only 39 lemmas with names of 10 characters, or 13 with names of 100. That's so for a second after a very large change, and in a library that an earlier build filled. From 77%, even those are refused.

A larger one is refused whole. To make room for it, start the server with more memory.

Searches go on working, since one needs memory for only its page and a few thousand names. A session that needs more than is left, as for many large savepoints or to trace tens of thousands of lemmas with `SHOW`, `BASIS` or `DEPENDENTS`, is ended. The server first tries to send it `ERR full the server has no room for this session`, which may follow part of a reply.

## Backups
**A broken copy of the data can open as if it were whole.** If the server was running when the copy was made, or had been killed, it takes a file that's cut short for a write that a crash interrupted. It then starts without the later changes, so lemmas are missing and withdrawn ones stand again.

To make a backup, stop the server with `kill` (SIGTERM), and wait for it to exit. If it had crashed, start it and stop it first. Then archive the whole data folder, which is `data` here, and start the server again:

    (umask 077 && tar -czf backup.part -C data .) && sync && mv backup.part backup.tar.gz

Keep that file on another machine. Unlike a copy of the folder, it won't unpack without an error if it's been cut short.

Going back to a backup loses every later change, including withdrawals. Stop the server, and rename its data folder, as in `mv data data.old`, so that no old file is mixed in. Then run:

    test ! -e data && mkdir -m 700 restored && tar -xzf backup.tar.gz -C restored && sync && mv restored data

If that succeeds, start the server. If it doesn't, delete `restored` and try another backup, since a server with no data folder starts with an empty library.

## What's proved
Searching:
- Each substitution that a search or a step returns makes the conclusion and the goal identical. It binds no unknown to a term that contains it, even indirectly.
- Unification ends. Unless it gives up as too large, it finds a substitution whenever there is one, and finds the most general.
- If any substitution makes a standing lemma fit the goal, the page of the search that covers its name lists it, as a match or as undecided. It lists none that isn't standing. The lemma's unknowns are kept apart from the goal's, so a clash of names can't hide it.
- A page is in order of name, and `more` gives a name from the library or its index that's later than the page's start. Once a search has tried a lemma past its start, it gives a page, even if time runs out.

Deriving:
- A step puts the lemma's premises in the goal's place, and fills in unknowns everywhere. It fills in no more than it has to, and the lemma's unknowns are kept apart from those in the statement and the open goals.
- Any standing lemma or hypothesis that fits the goal gives a step, unless that's refused as too large.
- When `FIND`, `SEARCH`, `APPLY`, `USE` or `BACK` succeeds, it has acted on the goal, lemma, hypothesis or savepoint that the request names.
- Going back restores that savepoint exactly, and a step never changes an earlier one. A request that's refused leaves the session as it was, unless it's a `GOAL`.
- A line whose command is `GOAL` leaves a new derivation of its statement, or none at all if it's refused.

Storing:
- Only `ADD` and `COMMIT` store a lemma. `COMMIT` saves nothing while a goal is open, and `ADD` marks its lemma as assumed.
- A committed conclusion follows from its premises, by the lemmas that were applied, and its proof names just those lemmas.
- `COMMIT` stores the session's own statement, with a different new variable for each unknown. It has at most 4,000 symbols.
- `ADD`, `COMMIT`, `WITHDRAW` and `RESTORE` succeed only after the store has confirmed the change.
- No request removes a lemma, changes its statement, or makes a proved one assumed. A stored lemma gets a proof only while it's suspended, or standing and assumed. Both rules are also checked on every save.
- Every stored lemma is in the search index, and has no unknowns.
- The library's rules refuse a lemma only if it has an unknown, if its proof applies a lemma that isn't standing or rests on the lemma itself, or if its name is taken and it isn't a repair or a first proof.
- `COMMIT` changes no other lemma's statement or proof. When it proves an assumed lemma, it leaves every state and the search index as they were.

Withdrawing:
- After every change, each lemma is in the state that's defined above. So no standing lemma rests on a withdrawn one, and none is suspended without cause.
- No lemma rests on itself.
- `APPLY` takes only a standing lemma, and `COMMIT` succeeds only if all the lemmas that were applied are still standing.
- `WITHDRAW` and `RESTORE` withdraw or restore only the lemma that they name, though that may suspend others or bring them back. They count just the lemmas whose state changed. `ADD` and `COMMIT` withdraw and restore nothing.
- A page of `BASIS` lists the lemma's assumptions, and a page of `DEPENDENTS` lists what rests on it. Each has all of them from its start to the next page's and no others, in order and with their states.
- `because` names every withdrawn lemma that the suspended one rests on and no other, once each and in order. It always names at least one.

What those proofs leave out:
- Apart from what a `GOAL` or a refused line does to the session, they start once a request has been read. They stop before its answer is written as text.
- That the server accepts a step or a change that meets these rules is only tested. A step can still run out of time or savepoints, and any change, even a withdrawal, can fail when the disk or the memory is full.
- They're about requests that don't panic or run out of memory.
- They trust the storage library to give back what was saved, so what survives a restart is only tested. In data from before `WITHDRAW` existed, they assume that each proof names only lemmas that were stored before it.

## What's only tested
- Reading requests and writing replies, the word that a refusal gives, the lemma that `not_standing` names, what `GOALS` shows, the rest of what `SHOW` does, and that each connection has its own session. Random commands from two clients are compared with a plain model of the protocol, in src/model.tests.
- That a statement, which is saved as text, reads back the same, and that the index is laid out as earlier builds saved it.
- That a lemma is undecided, or unification gives up, only past the size limit.
- That paging lists each lemma once, that the pages of `BASIS` and `DEPENDENTS` come to an end, that a page with no match says `more` only when time ran out, and that the names after `proved` come once each, in order of use.
- The limits on names, lines, savepoints and silence, and that requests within them are accepted.
- That a step that's out of time is refused, and that a slow search ends its page.
- That a confirmed lemma, withdrawal, restoration or new proof survives a crash, a power failure or a failed write to the disk, along with the states that follow from it, and that one that's `not_saved` isn't there.
- The commands for backups, in test/backup.py.
- What a full server accepts and refuses, in test/full_library.py and test/full_search.py. The numbers above were measured, and the tests insist on withdrawals of 8,000 and 3,000 lemmas.
- That an earlier build's data works, and that showing, tracing, withdrawing, repairing and proving an assumed lemma are quick among 50,000 lemmas with proofs 10,000 deep, in test/withdraw.py and test/prove_assumed.py.

## The code
In src/, `terms`, `substitutions` and `unification` are the logic, and `syntax` is its text. `shapes` is the discrimination tree, `library` saves it with the lemmas, and `search` tries the `candidates` that they give. `dependencies` follows proofs, `standings` keeps the lemmas' states, and `tracing` lists them. `derivations`, `generalization` and `sessions` track a proof. `talk`, `protocol`, `commands` and `replies` serve a connection, and `saving` makes its changes. The longer proofs are in src/proofs/.
