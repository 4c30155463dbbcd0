# Last Filter Wins

A duel on the terminal. Two players, or one against the computer, take turns narrowing the catalog of a small shop with filters such as "only red" or "hide tin". A filter must remove at least one good and keep at least one, and whoever has no such filter loses the round.

The first round has one department. Later rounds have up to four, and each turn filters just one of them. Three rounds win the match. After each round you can browse its moves, go back to the one that lost it, preview what would have won, and practice from any move.

    stet build
    tmp/main             # needs a terminal of at least 80 by 24
    tmp/main --seed 21   # deals the same catalogs each time

| Key | On your turn | After a round |
|-|-|-|
| ↑ ↓, or k j | preview another filter | browse the moves |
| ← →, or h l | preview another filter | preview the other moves that would have won |
| Space | switch between "only" and "hide" | |
| Tab, Shift-Tab | change department | |
| Enter | play the filter | |
| b | | go back to the losing move |
| p | | practice from just before this move |
| n | | start the next round |

A practice is played like a round, but it counts for nothing, and its top line says who can force a win. It has three more keys:

| Key | In a practice |
|-|-|
| ? | preview a winning move, and then each of the others |
| u | take back your last move, with the computer's reply |
| p | drop the practice, and go back to the review |

Esc goes to the menu, where Resume brings the match or the practice back as it was. q quits. While a match is unfinished, quitting or starting another asks first, but Ctrl-C ends the program without asking, except during a paste.

In a terminal that marks pastes, as most do, pasted text is never taken for keys, not even Ctrl-C, until the paste ends. If one is cut off, every key is ignored: another whole paste frees the keyboard and keeps the match, and closing the terminal ends the program. If a paste's first byte arrives well ahead of the rest, it counts as Esc, and the pasted text is still ignored.

The computer answers in the department of your latest move, so that the same shelf stays on the screen, and varies its play among the replies that it has there. It goes elsewhere only when it has to:

| Opponent | Leaves your department when |
|-|-|
| Window Shopper | no filter is left there |
| Bargain Hunter | none is left, or it can avoid losing on your next move only elsewhere, or the shop has 10 goods or fewer and all of its winning moves are elsewhere |
| Head Buyer | none is left, or it can avoid losing on your next move only elsewhere, or all of its winning moves are elsewhere |

The same goes for a practice. If the computer opens one, it answers your move just before that one in the review.

In a preview, ● marks a good that stays and × one that goes, and `tin 10→4` says that 4 of the 10 tin goods would be left.

The first player is cyan and the second magenta. In a review, "a winning move" is green, "missed a win" yellow, "lost the round" red, and "had no winning move" dim.

## What's proved
The proofs cover what the game works out. How that's put on the screen, and which key does what, are only tested, except where a line below says more. No proof rules out a panic.

**The rules**
- "Only red" keeps just the red goods and "hide red" just the others, and so for every tag.
- A filter can be played exactly when it removes a good and keeps one, and the reason for refusing one is right. Playing it passes the turn, and a player loses exactly when they're to move and no department has such a filter.
- Moving the preview, or browsing a review, doesn't change the match. Playing a move leaves exactly the goods that its preview keeps, and the other departments as they were.
- A match starts at 0 : 0, only the move that ends a round earns a point, no point is ever lost, and three points win. The next round can start only when this one is over and the match isn't.
- The opponent stays the same for the whole match. Against the computer the person opens each round, and between friends a round's loser opens the next.

**Keeping a match**
- Until someone has three points, no key that the game handles drops the match, takes back any of it or quits, except y while the question about that is open. Ctrl-C isn't one of those keys.
- Nothing in an unfinished match changes as the menu or a question comes up, stays or goes, unless the answer is y. That covers the preview, the review, the computer's choices and the catalogs to come.

**The opponents**
- The solver is exact for any catalog: it calls a position won just when the player to move can force a win. It solves each department alone, and src/proofs/nim.stet proves the theorem that allows that.
- Solving a catalog, choosing the computer's move and reviewing a round always finish.
- Every opponent finds a legal move if there is one, and ends the round when it can. The Bargain Hunter and the Head Buyer avoid losing on the next move whenever that can be avoided.
- The Head Buyer never gives away a won position, whatever keys are pressed during its turn. Nor does the Bargain Hunter, once the shop has 10 goods or fewer.
- Every opponent answers in the department of your latest move, if the rules above allow it any move there. While that department has a legal filter, the Window Shopper never leaves it, and the other two leave only to keep a win or to avoid losing on your next move.
- When the Head Buyer can't force a win, it makes yours hard to find. Of the moves that the rules above allow it, it picks one after which the smallest share of your legal filters would win.

**The review**
- There's a review exactly when a round is over, and it's of that round.
- The move that it blames is the loser's last from a won position. They could force a win before it, and the winner could on every turn after it. It blames none only if the loser never had a win. Going back to the losing move always lands on it.
- Its verdict on each move is right, and its alternatives are exactly the other moves that would have won. That ← and → reach every one of them is only tested.
- The number in "(2 moves would)" counts every winning move of the position, in all departments, including the one that was played. A hint gives the same number.

**Practice**
- It starts just before the move being browsed, with the same opponent and the same player to move. A person's cursor is on the move that the review was previewing. There's never a practice during a real round.
- Nothing in a practice changes the match, finished or not: its score, its review, the computer's choices or the catalogs to come, even those of later matches.
- The menu and the questions change nothing in a practice, except that starting a new match drops it.
- On a person's turn there's always a hint to be had, and it plays nothing. A hinted move is the one under the cursor, it wins against any play, and the count of winning moves is right. A hint says that none wins only when none does, and then leaves the cursor.
- The player that the game picks for the top line really can force a win from the position on the board. It picks one until the practice is over, and then nobody.
- Playing a move leaves just what its filter keeps, and an illegal one changes nothing. Each opponent picks its moves by the same rules as in a match. If it opens the practice, the move that it answers is the one before in the review.
- Taking back restores the position before the last move that a person made, with the cursor on that move. With no such move, it changes nothing.

**The screen**
- A preview is drawn from exactly the goods that its move keeps and removes, in that move's department.
- A round's screen previews the move under the cursor.
- A review's screen previews the move being browsed, or the winning alternative that you chose, on the goods as they were at that turn.
- A practice's screen previews the move under the cursor, or the last move once the practice is over.

That the right one of those screens is showing, and that all of the goods appear on it, are only tested.

## What's checked at run time
The solver checks each deal, and the shop deals again until the player who opens can force a win. It's proved that every round starts from such a deal.

## What's only tested
- What the screen really shows. The tests play whole matches by the keys at 80 by 24, and read the goods, the tag counts and the review's remarks and alternatives on each turn. They try every filter on the largest shelf, and expect all 24 goods to be listed. They check the ink of each color's name, and the players' and the remarks' colors.
- What each key does, the computer's two-second pause, a window that's too small, and `--seed`.
- That Resume and the questions show and work, that a finished match is kept too, and that the computer's pause starts again after them.
- That a practice's screen shows the hint, the winner and the name for the top line that were worked out, and lists all of its keys. That hints go round all the winning moves, and when their message goes.
- That Ctrl-C ends the program during a question, and that the mouse is left to the terminal.
- That a paste changes nothing, however slow it is, and both ways out of one that's cut off.
- The rounds' sizes, that a department's goods all differ, and that each tag starts on at least two of them.
- That preferring a department changes none of the computer's choices when there's only one, or when that one is finished.
- That the easier opponents do make mistakes, and that each opponent varies its play among the moves that its rules allow.
- That dealing finishes, and that the game is quick. The slowest key that was measured took about 0.15 s.

The solver, the opponents, the review's verdicts and counts, and a practice's help are also compared with a slow search that shares none of their code.
