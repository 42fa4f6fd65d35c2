# Reviews

## 2027-01-08, of a9893d4
No bug found.

### What was tried
All of it was on the built server.
- Random commands from three clients, against a model that was written for this review: 180,000 rounds, with restarts. They included first proofs, repairs and circular proofs.
- Twelve writers racing to add, prove, withdraw and restore, with the server stopped or killed 75 times. No confirmed lemma was lost or assumed again, none rested on itself, and states and searches agreed with the proofs.
- Odd names, bytes and numbers, a last line cut short, a stalled line, and 1,000 requests sent at once.
- Terms 4,000 deep and wide, a proof that applies 60,000 lemmas, 200,000 lemmas, and up to 400 broad searches at once.
- Data files cut short, damaged or missing, a folder reached by a link or replaced in use, two servers on one folder, a limit on file size, full memory, and going back to the build before `WITHDRAW`.

### For the owner to decide
These aren't counted as bugs, but each could hurt a user.
1. **When memory is full, a mistaken lemma can't be withdrawn.** With `STET_MEMORY` at 200 MB, 720 lemmas of 3,000 symbols filled the library. `WITHDRAW` then gave `ERR not_saved the lemma couldn't be saved`, and did so again 20 seconds later. Only the log gives the cause, and no command frees room. NOTES.md allows a full library, but doesn't mention this. Should a withdrawal still work?
2. **After a crash, a data file that's been cut short opens without its later changes.** Store 200 lemmas, withdraw the first, kill the server, and cut `state.1` halfway through its records, as a broken copy might. The server starts with 94 lemmas, and the withdrawn one stands again. Its log says only that a few incomplete bytes were removed. After a clean stop, the same cut is refused. This is the storage library's way. Should README.md say how to make a backup?
3. **Listing all of a broad search takes time that grows with the square of the library.** With lemmas such as `eq(f(a1, X), g(b1, X))`, all the pages of `FIND eq(?a, ?b)` took 18 s for 50,000, and 214 s for 200,000. No page took long. NOTES.md accepts the repeated work. Is that still right at these sizes?
4. **"Within a few seconds" depends on how many lemmas each proof names.** Withdrawing the one that 50,000 lemmas rest on took 4 s at 100 names a proof, 8 s at 500, and 17 s at 900. Other writes wait for it, though reads went on. Are such proofs expected?
5. **A circular proof is refused only at `COMMIT`, and as `name_taken`.** A client that reads just the word can't tell it from a name that's really taken. It's the open question in NOTES.md.
6. **A short goal can be `undecided`.** `eq(X, X)` fits `eq(f(?x1, …, ?x12), f(g(?x0, ?x0), …, g(?x11, ?x11)))`, but is listed as undecided, and `APPLY` gives `too_large`. NOTES.md accepts that, and the replies say so honestly.

## 2027-01-08, of 6379dd2
No bug found. This review looked where the one above didn't.

### What was tried
All of it was on the built server.
- 900 searches among 1,200 near-identical conclusions of up to 300 symbols, against a full scan that was written for this review, with withdrawals and kills in between. Each page and each of 158,000 substitutions was right.
- A substitution of 4,000 symbols and one of 4,002, first proofs and repairs of a statement 4,000 deep, and 3,000 such lemmas read back after the log was rewritten. A proof that names 60,000 lemmas was repaired, and one whose names take 8 MB was read back after a kill.
- 3,000 sessions taking each step at once, and a quick step beside 200 slow ones. None was refused.
- Connections that were silent for over two minutes, sent only blank lines, read a reply slowly, closed their sending side after 15,000 requests, or were reset during a withdrawal. A line that isn't a command, in the middle of a long batch.
- Opening 50,000 proofs from the build before `WITHDRAW`, 40 times, with the server stopped or killed as it started. Restarting and upgrading with memory nearly full, saving again once a failed disk works, and a data folder that has other files.
- 400 withdrawals and restorations of 50,000 lemmas. Neither memory nor the data files kept growing.

### For the owner to decide
These aren't counted as bugs, but each could hurt a user. They're numbered on from the review above.

7. **After a mistyped `GOAL`, a batch commits the previous theorem under the new name, for good.** Send these without waiting: `ADD pa p(a)` / `ADD qb q(b)` / `GOAL p(a)` / `APPLY pa` / `COMMIT t1` / `GOAL q(b` / `APPLY qb` / `COMMIT t2`. The second `GOAL` gives `ERR syntax`, and `APPLY` gives `ERR no_goal`, but `COMMIT t2` gives `lemma t2 p(a)` / `proved pa`. The corrected batch then gets `ERR name_taken`, even after `WITHDRAW t2`. Each reply follows NOTES.md, and what's stored does follow from `pa`. Should a refused `GOAL` end the earlier derivation, or README.md warn against sending `COMMIT` without waiting?
8. **Near the memory limit, a search with one match ends a small session.** With `STET_MEMORY` at 200 MB, 135,000 lemmas such as `le(X, Y), le(Y, a7) => eq(f(a7, X), g(b7, X))` were all accepted. `GOAL eq(?a, g(b7, c))` / `SEARCH` then reset the connection with no reply, which loses the derivation. It worked at 130,000, and `ADD` works up to about 142,000. NOTES.md accepts this for "large sessions". Should such a search get an error instead?
9. **No reply says why a lemma is suspended, if the withdrawn one was proved.** Prove `t1` from `pa`, `t3` from `t1`, and `t4` from `t3`, and send `WITHDRAW t1`. `SHOW t4` gives `suspended`, but `BASIS t4` gives only `basis pa standing`, as README.md says it should. No command lists what's withdrawn, so a user has to follow the proofs down with `SHOW`. That's likelier now that an assumed lemma leaves every `BASIS` once it's proved. Should `BASIS` or `SHOW` name the cause?
10. **The index doesn't narrow a search by anything after a conclusion's first 64 symbols.** With 50,000 lemmas such as `holds(CONTEXT, t77)`, which share a context of 71 symbols, finding one took 1.3 s. With the arguments swapped it took under 0.01 s. The answers were right, but neither README.md nor NOTES.md mentions this. Are such conclusions expected?
