# Notes

## Open questions
- **What makes an event a sign?** The format doesn't say, so it's guessed from names and tags. A doubtful event counts as dialogue, since dialogue is never dropped.
- **How many lines does a player have?** Two, unless the user says otherwise.
- **What if dialogue alone needs more lines than that?** It gives up its line breaks, and never its words or its times.

## Rules that must always hold
1. Cues never overlap: each one ends before the next begins, or just as it does.
2. Dialogue is visible for exactly its original times.
3. Signs give way before dialogue does, and no cue has more lines than the player can show.
4. Whenever a sign has to give way, the list says so.
5. A comma in the text never shifts a column.
6. Layered copies appear once.
7. Drawings and tags never reach the screen.
