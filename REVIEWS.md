# Reviews

## 2027-01-09, at 5f17b15
**No bug found.**

### What was tried
All of it was in the built program, on a terminal.
- 148 whole matches (595 rounds, 40 of them fifth rounds) against the three opponents and a friend, with 652 practices. The screens were compared with a separate model of the rules and its own solver: goods, tag counts, scores, about 3,400 of the computer's picks, verdicts, alternatives, hints, take-backs and the top line. Nothing differed, with the menu and resizes mixed in.
- The ticket's seven cases.
- The computer's pause, across the menu, a question, a small window, stray keys, a practice started again and Ctrl-Z.
- About 180,000 random keys in bursts, a paste that holds q and y, windows from 0 by 0 to 1000 by 300, SIGTERM, SIGHUP, a closed terminal, no terminal, and bad and very large seeds.

### For the owner to decide
These all follow NOTES.md or README.md, but a player could mind them.
1. **A winning Head Buyer still jumps to another department.** With `--seed 21`, reach round 2 as TICKET.md says, and play "only red" in the Garden. It answers "only clay" in the Kitchen, though the Garden has 5 goods and legal filters, and the shelf that I left is never shown. By the model, that happens after 16 of that round's 60 first moves. SPEC.md needs it to keep its win, so this is the open question in NOTES.md. Should the shelf that I left be shown before it goes?
2. **One key drops a round's review for good, without asking.** n does it, and n also answers a question. So in a review, q and then n twice starts the next round, and the move that lost the last one can't be browsed or practiced again. A finished match's review goes the same way at q, or when an opponent is chosen in the menu. Should earlier rounds stay open to browse?
3. **Ctrl-C or a closed terminal loses an unfinished match,** since nothing is saved between runs.
