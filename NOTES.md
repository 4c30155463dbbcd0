# Notes

## Open questions about the spec
- **What is a filter?** The spec doesn't say. Here it's "only red" or "hide red", for any one color, material, size or use. With "only" alone, a round would last four moves at most.
- **What does a choice of departments mean?** Here a filter narrows just the department that it's played in, and has to keep at least one good there. A player loses when no department has a legal filter.
- **Which move lost the game?** Here it's the last move that the loser made while they could still have forced a win. A loser who never could has no such move.

## Rules that must always hold
1. A filter can be played exactly when it removes at least one good and keeps at least one.
2. A preview shows exactly what the move would leave, and changes nothing.
3. Players take turns, and I lose a round only when I have no legal filter in any department.
4. The hardest opponent never gives away a won position.
5. The move that I'm told lost the game really did: I could force a win before it, and never after it.
6. Whoever opens a round can win it, even against perfect play.
