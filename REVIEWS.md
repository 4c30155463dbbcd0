# Reviews

## 2027-01-09, at 5f17b15
**No bug found.**

### What was tried
All of it was in the built program, on a terminal.
- 148 whole matches (595 rounds, 40 of them fifth rounds) against the three opponents and a friend, with 652 practices. The screens were compared with a separate model of the rules and its own solver: goods, tag counts, scores, about 3,400 of the computer's picks, verdicts, alternatives, hints, take-backs and the top line. Nothing differed, with the menu and resizes mixed in.
- The ticket's seven cases.
- The computer's pause, across the menu, a question, a small window, stray keys, a practice started again and Ctrl-Z.
- About 180,000 random keys in bursts, a paste that holds q and y, windows from 0 by 0 to 1000 by 300, SIGTERM, SIGHUP, a closed terminal, no terminal, and bad and very large seeds.

### For the owner to decide
These all follow NOTES.md or README.md, but a player could mind them.
1. **A winning Head Buyer still jumps to another department.** With `--seed 21`, reach round 2 as TICKET.md says, and play "only red" in the Garden. It answers "only clay" in the Kitchen, though the Garden has 5 goods and legal filters, and the shelf that I left is never shown. By the model, that happens after 16 of that round's 60 first moves. SPEC.md needs it to keep its win, so this is the open question in NOTES.md. Should the shelf that I left be shown before it goes?
2. **One key drops a round's review for good, without asking.** n does it, and n also answers a question. So in a review, q and then n twice starts the next round, and the move that lost the last one can't be browsed or practiced again. A finished match's review goes the same way at q, or when an opponent is chosen in the menu. Should earlier rounds stay open to browse?
3. **Ctrl-C or a closed terminal loses an unfinished match,** since nothing is saved between runs.

## 2027-01-09, at 631dd29
**No bug found.** The code is the same as in the review above, so this one looked elsewhere.

### What was tried
All of it was in the built program, on a terminal.
- The drawing, on about 98,000 screens of random play, in eight window sizes from 80 by 24 to 200 by 60. No text was cut off, every good was listed with the right mark, and the players and the remarks had their colors, which no test checks. About 1,800 full redraws with Ctrl-L changed no text.
- 60 seeds, up to the largest, each with a whole match against all four opponents. A seed dealt the same catalogs to all four, and the same first one in a second match. Every deal had the sizes and tags that NOTES.md gives, and none took over 0.06 s. Ten runs without a seed all differed.
- Ten cases from the two tickets before this one, on practice and on keeping a match.
- Keys that arrive together (u and Enter, p twice, q and n), Enter just as the computer's pause ends, keypad, Alt and control keys, broken UTF-8, a paste delayed at ten places, and one of 2 MB.
- tmux, NO_COLOR, other values of TERM and LANG, piping the program into itself, starting it in the background, `bg` and `fg`, and Ctrl-Z with no shell to return to.
- It uses no processor time while idle, and stayed under 7 MB.

### For the owner to decide
The three above still stand. These are smaller.
1. **The review and a hint count one position's wins differently, in the same words.** With `--seed 21` against a friend, play "hide red", "only blue" and "only wood", and press Up, Up and Right: "Instead, hide gold in Kitchen wins (5 moves would)." Press p and ?: "(6 moves would)". Six win, and the review leaves out the one that was played, on purpose. Should it say "5 other moves"?
2. **A second Enter on the menu plays a move.** With `--seed 21`, press Enter twice on the Head Buyer. The second plays "only red", where the cursor starts. That loses the round, and a real round has no take-back. Should a round ignore an Enter that comes just as it starts?
3. **A paste that never ends locks the keyboard, even Ctrl-C,** though README.md says that Ctrl-C always ends the program. Send `ESC [200~abc` with no `ESC [201~`: a minute later, Ctrl-C and q still do nothing. Another paste frees it. It isn't counted as a bug, since it takes a faulty terminal: no key or whole paste that I sent did it.
