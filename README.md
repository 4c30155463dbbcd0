# Last Filter Wins

A duel on the terminal. Two players, or one against the computer, take turns narrowing the catalog of a small shop with filters such as "only red" or "hide tin". A filter must remove at least one good and keep at least one, and whoever has no such filter loses the round.

The first round has one department. Later rounds have up to four, and each turn filters just one of them. Three rounds win the match. After each round you can browse its moves, go back to the one that lost it, and preview what would have won.

    stet build
    tmp/main             # needs a terminal of at least 80 by 24
    tmp/main --seed 21   # deals the same catalogs each time

| Key | On your turn | After a round |
|-|-|-|
| ↑ ↓, or k j | preview another filter | browse the moves |
| ← →, or h l | preview another filter | preview the moves that would have won |
| Space | switch between "only" and "hide" | |
| Tab, Shift-Tab | change department | |
| Enter | play the filter | |
| b | | go back to the losing move |
| n | | start the next round |

Esc leaves the match for the menu, and q quits. In a preview, ● marks a good that stays and × one that goes, and `tin 10→4` says that 4 of the 10 tin goods would be left.

## What's proved
- A filter can be played exactly when it removes a good and keeps one. Playing it passes the turn, and a player loses exactly when they're to move and no department has such a filter.
- Moving the preview doesn't change the match. Playing a move leaves exactly the goods that its preview keeps, and the other departments as they were.
- The solver is exact for any catalog: it calls a position won just when the player to move can force a win. It solves each department alone, and src/proofs/nim.stet proves the theorem that allows that.
- Every opponent finds a legal move if there is one. The hardest, the Head Buyer, never gives away a won position, whatever keys are pressed during its turn.
- The search for the losing move finds the loser's last move from a won position, and that move gave the win away. It finds none only if they never had a win.

## What's checked at run time
The solver checks each deal, and the shop deals again until the player who opens can force a win.

## What's only tested
- Which goods a tag such as "red" matches, and that "only" keeps them while "hide" removes them. The proofs take that as given.
- The screen and the keys, including that the goods on the screen are those of the preview.
- The review's remarks and alternatives, the score, and how strong the easier opponents are.
- That dealing and solving finish, and quickly. The slowest key that was measured took about 0.15 s.

The solver, the opponents and the review are also compared with a slow search that shares none of their code.
