# Notes

## Rules that must always hold
1. A filter can be played exactly when it removes at least one good and keeps at least one.
2. A preview shows exactly what the move would leave, and changes nothing.
3. Players take turns, and I lose a round only when I have no legal filter in any department.
4. The hardest opponent never gives away a won position.
5. The move that I'm told lost the game really did: I could force a win before it, and never after it.
6. Whoever opens a round can win it, even against perfect play.
7. No key but Ctrl-C loses an unfinished match, unless I've been asked and have answered y. A match is unfinished from its start until someone has three points.
8. Visiting the menu, or saying no to a question, changes nothing in the match: not its position, nor the computer's choices, nor its later catalogs. Nor does it change a practice, its hint or its moves to take back.
9. Nothing that I do in a practice changes the match: not its score, its review, its later catalogs or the computer's later choices.
10. The help never lies. A hinted move wins against any play, I'm told that none wins only when none does, and the player named on the top line really can force a win.
11. The computer doesn't leave the department that I just played in without need. It needs to leave when that department is finished, to keep a win where it plays perfectly, or to avoid losing on the next move, unless it's the Window Shopper. A better chance that I'll slip isn't a need.
12. Wherever I'm told how many moves would win, that's how many do, in all departments and including one that was played. So the review and a hint agree on one position.
13. A paste never plays a move, answers a question or quits. A paste that's cut off can't be told from a slow one, so no wait and no key ends it.

## Other rules
- A filter is "only red" or "hide red", for any one color, material, size or use.
- A filter narrows just the department that it's played in, and has to keep at least one good there.
- The move that lost the game is the last one that the loser made while they could still have forced a win. A loser who never could has no such move.
- The game that players browse is the round. n starts the next round without asking, and the review ends with it, so a finished match shows only its last round.
- The five rounds have 1 department of 24 goods, 2 of 16, 3 of 12, 3 of 16 and 4 of 12.
- No two goods in a department have all the same tags, and each tag starts on at least two of them, so no first move finishes a department.
- Against the computer, the person opens every round. Between friends, Player 1 opens the first, and a round's loser opens the next.
- Enter plays the previewed move, however soon it comes after another key.
- An illegal filter can be previewed, and the preview says why it can't be played.
- Every computer opponent ends the round when it can. Otherwise the Window Shopper plays at random, and the Bargain Hunter avoids losing on the next move, and plays perfectly once the shop has 10 goods or fewer.
- The Head Buyer avoids losing on the next move if it can, even in a lost position.
- Of the moves that those rules allow it, each opponent takes the ones in the department of my latest move, or all of them if none is there. A preview or a move that I took back doesn't count. If the computer opens a practice, my latest move is the one before that in the review.
- An opponent that's playing perfectly but is lost narrows those to the ones that leave the smallest share of winning replies. Each legal filter counts as one reply. Every opponent picks at random among the moves that are left.
- When the computer leaves my department, its pick shows at once.
- The computer's move is previewed for two seconds before it's played. Enter skips the wait. It doesn't move while the menu or a question shows, and afterward previews the same move for a full two seconds.
- A practice starts from the position just before the move being browsed, with the same players and the same one to move. A person finds the cursor on the move that the review was previewing, and the computer picks afresh.
- A practice has a round's rules, keys, computer and pause. Its top line says who can force a win after the moves played, whatever is being previewed. A real round has no such help.
- Hints go round all the winning moves, starting after the cursor if that's on one. With none, the cursor stays. A hint's message takes the place of the last move played, until the cursor or the position changes. There's no hint on the computer's turn.
- u takes back the last move that a person made in the practice, with the computer's reply, played or only picked, and puts the cursor on that move. The computer then picks afresh. A move with which the computer opened the practice stays.
- A finished practice names its winner and keeps its last move's preview, and its top line names nobody. It has no point and no review, and only u, p, Esc and q work.
- p drops a practice without asking, and brings back the review as it was. A new match drops it too. Whether a question is asked depends on the match alone.
- A practice doesn't change what `--seed` deals in later matches either.
- The review and the practice list all of their keys on one row, even at 80 by 24.
- Once there's a match, finished or not, the menu opens on Resume, which is above the opponents and gives the match's round, names and score, even during a practice.
- A question takes the place of the row of keys, so it hides no good. y goes ahead, n or Esc takes it away, and the game's other keys do nothing.
- In a window that's too small, the match waits and only q works. A question shows there too, and can be answered.
- Nothing is saved between runs.
- The mouse is left to the terminal, so text can be selected as usual.
