# Notes

## Rules that must always hold
1. A filter can be played exactly when it removes at least one good and keeps at least one.
2. A preview shows exactly what the move would leave, and changes nothing.
3. Players take turns, and I lose a round only when I have no legal filter in any department.
4. The hardest opponent never gives away a won position.
5. The move that I'm told lost the round really did: I could force a win before it, and never after it. If I never could, no move is blamed.
6. Whoever opens a round can win it, even against perfect play.
7. No key but Ctrl-C loses an unfinished match, unless I've been asked and have answered y. A match is unfinished from its start until someone has three points.
8. Visiting the menu, saying no to a question or practicing changes nothing in the match: not its position, score or review, the computer's choices, or the catalogs to come, even in later matches. The menu and a no also keep a practice as it is, with its hint and its moves to take back.
9. The help never lies. A hinted move wins against any play, I'm told that none wins only when none does, and the player named on the top line really can force a win. A count of winning moves, in a hint or the review, covers all departments and includes one that was played.
10. The computer answers in the department of my latest move. It leaves only when that department is finished, to keep a win where it plays perfectly, or, unless it's the Window Shopper, to avoid losing on the next move. A better chance that I'll slip is no reason. A preview or a move that I took back isn't my latest, and if the computer opens a practice, my latest is the one before that in the review.
11. A paste never plays a move, answers a question or quits, though a first byte that arrives well ahead of the rest counts as Esc. A paste that's cut off can't be told from a slow one, so no wait and no key ends it.

## Other rules
### A round
- The five rounds have 1 department of 24 goods, 2 of 16, 3 of 12, 3 of 16 and 4 of 12.
- No two goods in a department have all the same tags, and each tag starts on at least two of them, so no first move finishes a department.
- Against the computer, the person opens every round. Between friends, Player 1 opens the first, and a round's loser opens the next.
- Enter plays the previewed move, however soon it comes after another key. An illegal filter can be previewed, and the preview says why it can't be played.
- n starts the next round without asking, and the review ends with it, so a finished match shows only its last round.

### The computer
- It picks at random among the moves that its level and rule 10 allow. If it's playing perfectly but is lost, it first narrows those to the ones that leave the smallest share of winning replies, where each legal filter counts as one reply.
- Its pick shows at once, even in another department. It doesn't move while the menu or a question shows, and afterward previews the same move for a full two seconds.

### A practice
- It starts with the same players as the move being browsed, and the same one to move. A person finds the cursor on the move that the review was previewing, and the computer picks afresh.
- Its top line follows the moves played, whatever is being previewed. A real round has no such help, and no hint or taking back.
- Hints go round the winning moves, starting after the cursor if that's on one. With none, the cursor stays. A hint's message takes the place of the last move played, until the cursor or the position changes. There's no hint on the computer's turn.
- u takes back the last move that a person made, whether the computer's reply was played or only picked, and puts the cursor on that move. The computer then picks afresh. A move with which the computer opened the practice stays.
- Once it's finished, it names its winner and keeps its last move's preview, and its top line names nobody. It has no review, and only u, p, Esc and q work.
- p drops it without asking, and a new match drops it too. Whether a question is asked depends on the match alone.

### The screen
- The first player is cyan and the second magenta. In a review, "a winning move" is green, "missed a win" yellow, "lost the round" red, and "had no winning move" dim.
- The review and the practice list all of their keys on one row, even at 80 by 24.
- Once there's a match, finished or not, the menu opens on Resume, which is above the opponents and gives the match's round, names and score, even during a practice.
- A question takes the place of the row of keys, so it hides no good. y goes ahead, n or Esc takes it away, and the game's other keys do nothing.
- In a window that's too small, the match waits and only q works. A question shows there too, and can be answered.
- The mouse is left to the terminal, so text can be selected as usual.
