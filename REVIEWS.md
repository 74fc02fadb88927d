# Reviews

## 2027-01-08, of 2a26fe1
No bug found.

### What I tried
- **Pieces.** 0 to 99,999 and the last 296 all compose without a panic, with at least 2,184 notes, and every planted tune is a sighting. In 300 of them, a search that I wrote separately finds just the same sightings.
- **Whole hunts.** I played six to the end on the built program, with about 1,100 claims, tips and restarts. They had repeated claims, ends in either order, kills and changes of screen size, and two of the pieces have sightings that share notes (11703 and 28556). Each name, cost, score and logbook sum matched a separate tally.
- **Saved hunts.** A file cut short, deleted, or replaced by an older or a newer copy during play. A removed lock with two games, kills while saving, signals, a closed terminal, links, pipes, odd names, no home folder, 60 hunts in one folder, and a hunt saved by the program from before misses had a cost. Of 1,608 files with one number changed, none caused a panic or raised the score.
- **The terminal.** Sizes from 0 by 0 to 1,000 by 300, 16 colors, NO_COLOR, Ctrl-Z, Esc just before another key, and paging through a piece both ways.

### For the owner to decide
I saw each of these. They follow the written rules, but could hurt a player. All are in piece 105, after the opening find.

1. **A resumed hunt doesn't say that a mark is set, and that now costs points.** Press Space, ] four times and q, and start again. The mark is off the screen, and "Welcome back" takes the place of "Now mark the other end". Only a faint shading shows it, and under NO_COLOR nothing does. Space, meant as a first mark, is a miss and costs 2. Should the greeting mention the mark?
2. **Enter can cost points where she may not mean it as a mark.** With a mark set elsewhere, f and Enter show a find, and a second Enter is a miss. So is Enter as an answer to q's question, "You may lose your latest finds and tips". Should a key that takes the question back do nothing else?
3. **If the file is damaged during play, q loses the whole hunt without asking.** Cut piece-105.hunt in half while the game is open, and press q. The screen never says "Not saved". The game exits with 1 and says why only then, when the one good copy is gone. Should q stay in the game when its save fails like this, or keep the hunt under another name?
4. **A sound hunt behind a symbolic link is called damaged.** If piece-105.hunt is a link to a file in another folder, `--piece 105` exits with 1 and `--list` leaves it out, after advice about package.stet that's meant for a programmer. With a link to a file in the same folder, the hunt resumes, but no save succeeds. Linking the whole folder works. Should linked files work too?
5. **A finished hunt's score can still fall, for good.** With all 24 found, a miss costs 2, and there's nothing left to win them back with. Should the score be final?
6. **The previous version calls a hunt damaged once this one has opened it,** even with no miss. It leaves the file alone. That matters only if two versions share a folder.

## 2027-01-08, a second review, of 0fce79b
No bug found. I looked where the review above didn't.

### What I tried
- **What's painted.** About 29,000 random keys on the built program, from 72 by 16 to 211 by 50. At 720 stops I compared every cell of the roll, and the cursor's place on the status line, with the piece's notes, and then quit and resumed. All matched, and each screen came back the same but for its greeting.
- **Accidental sightings.** Of pieces 1 to 100,000, 5,384 have one, as NOTES.md says. Twenty have sightings that share notes, and two of those have two 128-bar ones (13852 and 84452). No such pair ties for a tip, so a second t can't halve both.
- **Odd input.** Keys typed ahead of and behind q and Ctrl-C, pasted text, a terminal's replies, bytes that aren't UTF-8, other codes for Home, End and Enter, and six values of TERM.
- **Saving.** Twelve games saving to one folder at once and then killed, a write that fails partway, relative and odd paths in `--saves` and HOME, and q's question on a shrunken terminal. A file that's reformatted still opens. One that's doubled, empty, huge or deeply nested, or has a misspelled or repeated field, is called damaged.
- **Speed.** At the farthest zoom, a key takes 5 ms at 80 by 24, and 23 ms at 300 by 70. With 2,000 saved hunts, a save takes 45 ms, `--list` 7 s, and a start with no piece named 10 s.

### For the owner to decide
I saw each of these, and they follow the written rules. The six questions above still stand. To add to the first: in 16 colors, as under NO_COLOR, nothing shows the resumed mark.

7. **A folder that's out of reach at the start looks like a new hunt, and that sitting can then be lost.** Save piece 105 with the opening find and a tipped find. Move the folder away, put a file in its place, and start with `--piece 105`. The game shows 0 of 24 and its usual welcome, with no warning. Put the folder back, make the opening find, and press End and t. The title says "Not saved" but not why. Only after q and q does she learn that the file "holds another hunt", so no save could have succeeded. The old hunt is intact. Should the start say that it couldn't look for a saved hunt?
8. **Showing a find from the logbook can put another find's name on the status line.** In piece 63336 at 80 by 24, press ] seven times and make two tipped finds, which share six notes. Press f and ↑ to choose "bar 16, plain", and then Enter. The status line says "upside down, backward", since it names the latest find that has the cursor's note. The names under the roll and the points are right. Should it name the one that she chose?
