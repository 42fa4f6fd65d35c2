# Reviews

## 2027-01-08, of a9893d4
No bug found.

### What was tried
All of it was on the built server.
- Random commands from three clients, against a model that was written for this review: 180,000 rounds, with restarts. They included first proofs, repairs and circular proofs.
- Twelve writers racing to add, prove, withdraw and restore, with the server stopped or killed 75 times. No confirmed lemma was lost or assumed again, none rested on itself, and states and searches agreed with the proofs.
- Odd names, bytes and numbers, a last line cut short, a stalled line, and 1,000 requests sent at once.
- Terms 4,000 deep and wide, a proof that applies 60,000 lemmas, 200,000 lemmas, and up to 400 broad searches at once.
- Data files cut short, damaged or missing, a folder reached by a link or replaced in use, two servers on one folder, a limit on file size, full memory, and going back to the build before `WITHDRAW`.

### For the owner to decide
These aren't counted as bugs, but each could hurt a user.
1. **When memory is full, a mistaken lemma can't be withdrawn.** With `STET_MEMORY` at 200 MB, 720 lemmas of 3,000 symbols filled the library. `WITHDRAW` then gave `ERR not_saved the lemma couldn't be saved`, and did so again 20 seconds later. Only the log gives the cause, and no command frees room. NOTES.md allows a full library, but doesn't mention this. Should a withdrawal still work?
2. **After a crash, a data file that's been cut short opens without its later changes.** Store 200 lemmas, withdraw the first, kill the server, and cut `state.1` halfway through its records, as a broken copy might. The server starts with 94 lemmas, and the withdrawn one stands again. Its log says only that a few incomplete bytes were removed. After a clean stop, the same cut is refused. This is the storage library's way. Should README.md say how to make a backup?
3. **Listing all of a broad search takes time that grows with the square of the library.** With lemmas such as `eq(f(a1, X), g(b1, X))`, all the pages of `FIND eq(?a, ?b)` took 18 s for 50,000, and 214 s for 200,000. No page took long. NOTES.md accepts the repeated work. Is that still right at these sizes?
4. **"Within a few seconds" depends on how many lemmas each proof names.** Withdrawing the one that 50,000 lemmas rest on took 4 s at 100 names a proof, 8 s at 500, and 17 s at 900. Other writes wait for it, though reads went on. Are such proofs expected?
5. **A circular proof is refused only at `COMMIT`, and as `name_taken`.** A client that reads just the word can't tell it from a name that's really taken. It's the open question in NOTES.md.
6. **A short goal can be `undecided`.** `eq(X, X)` fits `eq(f(?x1, …, ?x12), f(g(?x0, ?x0), …, g(?x11, ?x11)))`, but is listed as undecided, and `APPLY` gives `too_large`. NOTES.md accepts that, and the replies say so honestly.
