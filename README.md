# Last Filter Wins

Last Filter Wins is a strategy game for the terminal, which you play against the computer or a friend at the same keyboard. You take turns narrowing the catalog of a small shop with filters such as "only red" or "hide tin". A filter must remove at least one good and keep at least one, and whoever has no such filter loses the round. The first player to win three rounds wins the match.

## A first round
You need a terminal of at least 80 by 24. A seed deals the same catalogs each time, so leave it out when you want new ones.

    stet build
    tmp/main --seed 21

| Press | To | The screen then says |
|-|-|-|
| ↓ ↓ Enter | face the hardest opponent | `Kitchen, only red: keeps 8, removes 16` |
| Enter | play that filter | `Head Buyer picks only clay…` |
| nothing for two seconds | let it answer, which leaves one good | `Head Buyer won the round! Move 1 lost it.` |
| b | go back to your mistake | `Move 1 of 2` |
| → | see what would have won | `Instead, hide red in Kitchen wins (6 moves would).` |
| p | try that move in a practice | `You can force a win` |

Press q and then y to quit.

## How to play
Each good has a color, a material, a size and a use, and a filter names one of those tags. The screen previews a filter before you play it: ● marks a good that stays and × one that goes, and `tin 10→4` says that 4 of the 10 tin goods would be left. The first round has one department. Later rounds have up to four, and a filter narrows just one of them, where it has to keep a good.

Each round ends with a review, in which you can browse its moves.

| Key | On your turn | In the review |
|-|-|-|
| ↑ ↓, or k j | preview another filter | browse the moves |
| ← →, or h l | preview another filter | preview the other moves that would have won |
| Space | switch between "only" and "hide" | |
| Tab, Shift-Tab | change department | |
| Enter | play the filter | |
| b | | go back to the losing move |
| p | | practice from just before this move |
| n | | start the next round |

A practice is played like a round, but it counts for nothing, and its top line says who can force a win. There, ? gives a hint by previewing each winning move in turn, u takes back your last move with the computer's reply, and p goes back to the review.

Esc opens the menu, where Resume brings the match or the practice back as it was, and q quits. While a match is unfinished, quitting or starting another asks first, but Ctrl-C ends the program without asking. Nothing is saved between runs.

### The opponents
The computer previews its move for two seconds, and Enter skips the wait. It ends the round when it can, and otherwise it plays at the level that you chose:
- The **Window Shopper** plays at random.
- The **Bargain Hunter** avoids losing on your next move if it can, and plays perfectly once the shop has 10 goods or fewer.
- The **Head Buyer** is as careful, and plays perfectly from the start.

Each answers in the department of your latest move, unless its level allows it no move there.

### Pasted text
In a terminal that marks pastes, as most do, pasted text is never taken for keys, not even Ctrl-C. That has two limits:
- If a paste is cut off, every key is ignored. Another whole paste frees the keyboard and keeps the match, and closing the terminal ends the program.
- If a paste's first byte arrives well ahead of the rest, it counts as Esc, and the pasted text is still ignored.

## What's proved
`stet prove` shows that these hold for every position. No proof rules out a panic.

- **The rules are kept.** A filter can be played exactly when it removes a good and keeps one, and you lose a round exactly when you have none to play. Only winning a round earns a point, and three points win the match.
- **A preview is exact.** It's drawn from just the goods that its move would keep and remove, and playing the move leaves those that it kept.
- **The computer plays at its level.** It ends the round, avoids losing at once and chooses its department as described above. While it plays perfectly, it never gives away a won position.
- **The review is right.** The move that it blames is the loser's last from a won position. Its verdicts are true, and it finds and counts all the moves that would have won.
- **A practice's help is right.** A hinted move can force a win, a hint finds none only when there is none, and the player picked for the top line can force a win.
- **Your match is safe.** A practice changes nothing in it. No key that the game handles drops an unfinished match or quits, except y in answer to the question. Ctrl-C isn't one of those keys.

Whoever opens a round can force a win. That's checked on every deal, by a solver that's proved exact, and the shop deals again until it's so.

## What's only tested
`stet test --scripts` plays whole matches by the keys, and the example above. These have tests and no proof:

- The screen shows what the game worked out, with every good in sight and in the right colors.
- Each key does its job, and so do the computer's pause and `--seed`. Pasted text changes nothing, and play waits while the window is too small.
- Dealing finishes, and gives each round the right number and mix of goods.
- The opponents vary their play, and the easier ones do make mistakes.

The tests also compare the solver, the opponents, the review and the hints with a slow search that shares none of their code.

NOTES.md has the finer rules, and AGENTS.md is a guide to the source.
