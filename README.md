# Lemma search by shape

This is a server for mathematicians who work together on a large proof, and who often need a lemma whose name they don't know. They store their lemmas in one shared library. Anyone can then state a goal, and the server lists the lemmas whose variables can be filled in to fit it.

It also keeps track of a proof as you work. Applying a lemma trades your goal for that lemma's premises, and you can go back if that was a dead end. Once no goal is left, you can commit the result as a new lemma for others to find.

## Getting started
Build the server, and start it with an address to listen on and a folder to keep its lemmas in:

    stet build
    tmp/main --listen 127.0.0.1:7000 --data data

It speaks lines of text over TCP, so you can connect from another terminal with `nc 127.0.0.1 7000`. There's no sign-in, and anyone who connects may store or withdraw any lemma, so listen only where you trust the callers.

This example runs as shown on a fresh server, and `>` marks what you type. First store two lemmas about "less than or equal", in which `s(N)` is the number after `N`:

    > ADD le_succ le(N, s(N))
    OK
    > ADD le_trans le(X, Y), le(Y, Z) => le(X, Z)
    OK

To find a lemma, give the conclusion that you need. Each match has a lemma's name and a substitution, which says what its variables have to be. Here `?N.1` stands for the lemma's `N`:

    > FIND le(0, s(0))
    match le_succ ?N.1 = 0
    match le_trans ?X.1 = 0; ?Z.1 = s(0)
    OK

To prove a new lemma, state it with `GOAL`. `SEARCH` lists the lemmas that fit the open goal, and `APPLY` puts the premises of one of them in that goal's place:

    > GOAL le(A, B) => le(A, s(B))
    savepoint 0 le(A, B) => le(A, s(B))
    goal 1 le(A, s(B))
    OK
    > SEARCH
    match le_trans ?X.1 = A; ?Z.1 = s(B)
    OK
    > APPLY le_trans
    unifier ?X.1 = A; ?Z.1 = s(B)
    savepoint 1 le(A, B) => le(A, s(B))
    goal 1 le(A, ?Y.1)
    goal 2 le(?Y.1, s(B))
    OK

`USE 1` closes the first goal with your own first premise, `le(A, B)`. You can't commit the lemma until the other goal is closed too:

    > USE 1
    unifier ?Y.1 = B
    savepoint 2 le(A, B) => le(A, s(B))
    goal 1 le(B, s(B))
    OK
    > COMMIT le_step
    ERR open_goals the derivation still has open goals
    > APPLY le_succ
    unifier ?N.1 = B
    savepoint 3 le(A, B) => le(A, s(B))
    OK
    > COMMIT le_step
    lemma le_step le(A, B) => le(A, s(B))
    proved le_trans le_succ
    OK

## What it promises
The brief, SPEC.md, makes four promises, and the Stet compiler proves each of them:
1. **Every substitution fits.** A substitution that a search or a step returns makes the conclusion and the goal identical.
2. **No variable is bound to a term that contains it,** even indirectly.
3. **The index misses nothing that a full scan would find.** A search lists every lemma that fits, unless it has been withdrawn or its proof depends on one that has. A lemma whose substitution is too large to work out is listed as `undecided`.
4. **A derivation with open goals never commits as proved.**

The proofs are about what the server does with a request once it has read it. Reading requests, writing replies and keeping lemmas through a crash are only tested. [What else is proved](#what-else-is-proved) and [What's only tested](#whats-only-tested) give the details.

## Terms and statements
A term is made of three kinds of name:
- A **symbol**, such as `0`, `le` or `nat.add`, may take arguments.
- A **variable** begins with a capital, and means "for all". So in a goal it's fixed, and `even(0)` doesn't prove `even(N)`.
- An **unknown**, such as `?n`, is a blank for the server to fill in. Each use of a lemma turns its variables into new unknowns, so `X` appears as `?X.1` or `?X.2`.

Names are made of ASCII letters, digits, `_` and `'`, and a symbol's or a lemma's may have dots. Two terms **unify**, or fit, if their unknowns can be filled in to make them identical.

A **statement** is written as `conclusion`, or as `premise, premise => conclusion`.

## Lemmas and their states
A lemma is a statement with a name. It's **assumed** if it was stored with `ADD` and has been given no proof so far. It's **proved** once a `COMMIT` has shown that it follows from the lemmas that its proof names. Neither word says that it's true.

A lemma **rests on** the lemmas that its proof names, and on all that those rest on. A lemma that turns out to be a mistake can be withdrawn, so each is in one of three states:
- It's **withdrawn** if it was named in a `WITHDRAW`, and hasn't been restored since.
- It's **suspended** if it isn't withdrawn, but rests on one that is.
- Otherwise it's **standing**.

Only standing lemmas are found by a search, or can be applied. A lemma keeps its name and its statement in every state.

## Commands
Each request is one line. A reply is any lines of data, and then either `OK` or `ERR word message`.

These commands work on the library, and leave any proof that you have under way alone:

| Request | What it does |
|-|-|
| `ADD name statement` | Stores an assumed lemma under a new name. The statement can't have unknowns. |
| `SHOW name` | Shows a lemma, what it was proved from, and its state unless it's standing. After `suspended` comes a line such as `because pa t1`, with every withdrawn lemma that it rests on, in order of name. |
| `FIND term [FROM name]` | Lists the standing lemmas whose conclusions unify with the term, as `match name substitution`. `undecided name` means that the substitution grew too large to tell whether that lemma fits. |
| `BASIS name [FROM name]` | Lists the assumed lemmas that it rests on, in any state, as `basis name state`. An assumed lemma lists itself. |
| `DEPENDENTS name [FROM name]` | Lists the lemmas that rest on it, in any state, as `dependent name state`. |
| `WITHDRAW name` | Withdraws a lemma. It replies `changed N`, where N counts the lemmas whose state changed. |
| `RESTORE name` | Undoes a withdrawal, and replies in the same way. |

A proof that's under way is a **derivation**. Each connection is a **session** with a derivation of its own, and each step makes a **savepoint** that you can go back to. Goals and hypotheses are numbered from 1, and a command acts on the first goal unless you give another's number.

| Request | What it does |
|-|-|
| `GOAL statement` | Starts a derivation, whose hypotheses are the statement's premises. It ends any earlier one, even if it's refused, and the commands below then give `ERR no_session` until a `GOAL` succeeds. |
| `GOALS` | Shows the savepoint's number, the statement and the open goals. |
| `SEARCH [goal] [FROM name]` | Does a `FIND` for an open goal. |
| `APPLY name [goal]` | Replaces a goal with a standing lemma's premises, and makes a savepoint. Any other lemma is refused, as in `ERR not_standing le_step is suspended`. |
| `USE hypothesis [goal]` | Closes a goal with a hypothesis, and makes a savepoint. |
| `BACK [savepoint]` | Goes back one step, or to that savepoint. |
| `COMMIT name` | Stores the statement as a proved lemma, by the rules below. |

### The rules for COMMIT
`COMMIT` checks three things, in this order:
1. No goal may be open, or it gives `ERR open_goals`.
2. Each lemma that was applied must still be standing, or it gives `ERR not_standing` for the earliest that isn't. The derivation may go on meanwhile.
3. The name must be one of the three kinds below, or it gives `ERR name_taken`.

The name decides what kind of `COMMIT` it is:
- If no lemma has the name, it stores a **new lemma**.
- If a standing, assumed lemma has it, that lemma gets its **first proof**. No state changes, and in every `BASIS` the assumptions of the proof take the lemma's place. From then on it's like any other proved lemma.
- If a suspended lemma has it, that's a **repair**. The new proof replaces the old, which brings back all that was suspended only through that lemma.

A first proof or a repair must have exactly the lemma's statement, with the same variable names and order of premises. So the name is taken if the statement differs, if the lemma is withdrawn, or if it's standing and already proved.

A first proof can't apply the lemma itself, or one that rests on it. Searches list those lemmas and `APPLY` takes them, since a derivation has no name yet, but `COMMIT pr` then gives `ERR name_taken this proof rests on pr itself`. `DEPENDENTS pr` shows which others to avoid.

### Long lists
Every list is in order of name. A long one comes in pages. A page stops at `more name`, and the same request with `FROM name` gives the next. `BASIS` and `DEPENDENTS` stop after 5,000 lemmas. A search that runs out of time stops in the same way, even if it has no match yet, or gets `ERR timed_out` if it got nowhere.

### If you can't tell whether a change was saved
After `ERR maybe_saved`, `ERR full` or no reply, send the `ADD` or `COMMIT` again. If the name is taken, use `SHOW` to see whether the lemma and its proof are yours. `WITHDRAW` and `RESTORE` are safe to send again, and give `changed 0` if there's nothing to do.

## Limits
- A name may have 100 characters, and a line may have 512 KiB.
- A statement, a substitution and the list of open goals may each have 4,000 symbols. A session's savepoints may have 250,000 in all.
- A search, a step, `SHOW`, `BASIS` or `DEPENDENTS` may take 30 seconds.
- The index narrows a search by only a conclusion's first 64 symbols. Conclusions that share a longer start are still found, but each is tried.
- A withdrawal slows with the number of lemmas that each proof names. Under 50,000 proofs of 900 names each, it can take ten seconds or more.

## When the server is full
The library is kept in memory. The memory limit is the machine's, unless you set `STET_MEMORY`, as in `STET_MEMORY=200M`. A change that's refused for lack of memory or disk gets `ERR not_saved the server has no room`. It changes nothing, and its session carries on. A full disk can refuse any change.

Once the library takes 74% of the memory limit, `ADD` is refused, and so is any `COMMIT` but a repair. `WITHDRAW` and `RESTORE` still work, within these limits:
- At 200 MB, about 10,000 lemmas may rest on the one that's named if their names have 10 characters, or 4,000 if they have 100. That grows with the memory limit, and holds for a repair too.
- Withdrawn and suspended lemmas take up room themselves. From 75%, one withdrawal may suspend only 39 lemmas with names of 10 characters, or 13 with names of 100. That's so for a second after a very large change, and in a library that an earlier build filled. From 77%, even those are refused.

A larger change is refused whole. To make room for it, start the server with more memory.

Searches go on working, since one needs memory for only its page and a few thousand names. A session that needs more than is left, as for many large savepoints or to trace tens of thousands of lemmas with `SHOW`, `BASIS` or `DEPENDENTS`, is ended. The server first tries to send it `ERR full the server has no room for this session`, which may follow part of a reply.

## Backups
**A broken copy of the data can open as if it were whole.** If the server was running when the copy was made, or had been killed, it takes a file that's cut short for a write that a crash interrupted. It then starts without the later changes, so lemmas are missing and withdrawn ones stand again.

To make a backup, stop the server with `kill` (SIGTERM), and wait for it to exit. If it had crashed, start it and stop it first. Then archive the whole data folder, which is `data` here, and start the server again:

    (umask 077 && tar -czf backup.part -C data .) && sync && mv backup.part backup.tar.gz

Keep that file on another machine. Unlike a copy of the folder, it won't unpack without an error if it's been cut short.

Going back to a backup loses every later change, including withdrawals. Stop the server, and rename its data folder, as in `mv data data.old`, so that no old file is mixed in. Then run:

    test ! -e data && mkdir -m 700 restored && tar -xzf backup.tar.gz -C restored && sync && mv restored data

If that succeeds, start the server. If it doesn't, delete `restored` and try another backup, since a server with no data folder starts with an empty library.

Data that an earlier build saved opens as it is. Once a lemma has been withdrawn, builds from before `WITHDRAW` existed may refuse to open the data.

## What else is proved
These hold as well as [the four promises](#what-it-promises).

### Searching
- Unification ends. Unless it gives up as too large, it finds a substitution whenever there is one, and finds the most general.
- A standing lemma that fits is on the page that covers its name, and no page lists a lemma that isn't standing. The lemma's unknowns are kept apart from the goal's, so a clash of names can't hide it.
- A page is in order of name, and `more` gives a name from the library or its index that's later than the page's start. Once a search has tried a lemma past its start, it gives a page, even if time runs out.

### Deriving
- A step puts the lemma's premises in the goal's place, and fills in unknowns everywhere. It fills in no more than it has to, and the lemma's unknowns are kept apart from those in the statement and the open goals.
- The rules for a step refuse a lemma or a hypothesis that fits the goal only if the result is too large.
- When `FIND`, `SEARCH`, `APPLY`, `USE` or `BACK` succeeds, it has acted on the goal, lemma, hypothesis or savepoint that the request names.
- Going back restores that savepoint exactly, and a step never changes an earlier one. A request that's refused leaves the session as it was, unless it's a `GOAL`.
- A line whose command is `GOAL` leaves a new derivation of its statement, or none at all if it's refused.

### Storing
- Only `ADD` and `COMMIT` store a lemma. `COMMIT` saves nothing while a goal is open, and `ADD` marks its lemma as assumed.
- A committed conclusion follows from its premises, by the lemmas that were applied, and its proof names just those lemmas.
- `COMMIT` stores the session's own statement, with a different new variable for each unknown. It has at most 4,000 symbols.
- `ADD`, `COMMIT`, `WITHDRAW` and `RESTORE` succeed only after the store has confirmed the change.
- No request removes a lemma, changes its statement, or makes a proved one assumed. A stored lemma gets a proof only while it's suspended, or standing and assumed. Both rules are also checked on every save.
- Every stored lemma is in the search index, and has no unknowns.
- The library's rules refuse a lemma only if it has an unknown, if its proof applies a lemma that isn't standing or rests on the lemma itself, or if its name is taken and it isn't a repair or a first proof.
- `COMMIT` changes no other lemma's statement or proof. When it proves an assumed lemma, it leaves every state and the search index as they were.

### Withdrawing
- After every change, each lemma is in the state that's defined above. So no standing lemma rests on a withdrawn one, and none is suspended without cause.
- No lemma rests on itself.
- `APPLY` takes only a standing lemma, and `COMMIT` succeeds only if all the lemmas that were applied are still standing.
- `WITHDRAW` and `RESTORE` withdraw or restore only the lemma that they name, though that may suspend others or bring them back. They count just the lemmas whose state changed. `ADD` and `COMMIT` withdraw and restore nothing.
- A page of `BASIS` lists the lemma's assumptions, and a page of `DEPENDENTS` lists what rests on it. Each has all of them from its start to the next page's and no others, in order and with their states.
- `because` names every withdrawn lemma that the suspended one rests on and no other, once each and in order. It always names at least one.

### What the proofs leave out
- Apart from what a `GOAL` or a refused line does to the session, they start once a request has been read. They stop before its answer is written as text.
- That the server accepts a step or a change that meets these rules is only tested. A step can still run out of time or savepoints, and any change, even a withdrawal, can fail when the disk or the memory is full.
- They're about requests that don't panic or run out of memory.
- They trust the storage library to give back what was saved, so what survives a restart is only tested. In data from before `WITHDRAW` existed, they assume that each proof names only lemmas that were stored before it.

## What's only tested
Tests check each of these, and no proof covers it:
- Requests are read and replies are written as this page describes. That includes the word that a refusal gives, the lemma that `not_standing` names, what `GOALS` shows, and all of `SHOW` but the names after `because`. Random commands from two clients are compared with a plain model of the protocol.
- Each connection has its own session.
- A confirmed lemma, withdrawal, restoration or new proof survives a crash, a power failure or a failed write to the disk, along with the states that follow from it. One that's `not_saved` isn't there.
- A statement, which is saved as text, reads back the same. An earlier build's data works, and the index is laid out as those builds saved it.
- A lemma is undecided, or unification gives up, only past the size limit.
- Paging lists each lemma once, and the pages of `BASIS` and `DEPENDENTS` come to an end. A page with no match says `more` only when time ran out.
- The names after `proved` come once each, in order of use.
- The server keeps its limits on names, lines, savepoints and silent connections, and accepts requests that are within them.
- A step that's out of time is refused, and a slow search ends its page.
- A full server takes a withdrawal or a repair, and refuses a new lemma or a first proof. The numbers given for it above were measured, and the tests insist on withdrawals of 8,000 and 3,000 lemmas.
- Showing, tracing, withdrawing, repairing and giving a first proof are quick among 50,000 lemmas with proofs 10,000 deep.
- The example and the commands for backups on this page run as shown.

## The code
The server is in src/, and its longer proofs are in src/proofs/.
- `terms`, `substitutions` and `unification` are the logic, and `syntax` is its text.
- `shapes` is the index, a discrimination tree, and `library` keeps it with the lemmas. `candidates` picks the standing lemmas that might fit a goal, and `search` tries them.
- `dependencies` follows proofs, `standings` keeps the lemmas' states, and `tracing` lists them.
- `derivations`, `generalization` and `sessions` track a proof.
- `talk` serves a connection. `protocol` reads each request, `commands` runs it, and `replies` words its answer or its `refusal`. `saving` makes each change, or refuses it when the library is full.

A module's own tests are in the .tests file beside it. Those in src/scenes/ run the whole server on a simulated network and disk, and the scripts in test/ run the built one. To check everything, run `stet prove --thorough` and then `stet test --thorough --scripts`.
