# Reviews

## 2027-01-08, of 2a26fe1
No bug found.

### What I tried
- **Pieces.** 0 to 99,999 and the last 296 all compose without a panic, with at least 2,184 notes, and every planted tune is a sighting. In 300 of them, a search that I wrote separately finds just the same sightings.
- **Whole hunts.** I played six to the end on the built program, with about 1,100 claims, tips and restarts. They had repeated claims, ends in either order, kills and changes of screen size, and two of the pieces have sightings that share notes (11703 and 28556). Each name, cost, score and logbook sum matched a separate tally.
- **Saved hunts.** A file cut short, deleted, or replaced by an older or a newer copy during play. A removed lock with two games, kills while saving, signals, a closed terminal, links, pipes, odd names, no home folder, 60 hunts in one folder, and a hunt saved by the program from before misses had a cost. Of 1,608 files with one number changed, none caused a panic or raised the score.
- **The terminal.** Sizes from 0 by 0 to 1,000 by 300, 16 colors, NO_COLOR, Ctrl-Z, Esc just before another key, and paging through a piece both ways.

### For the owner to decide
I saw each of these. They follow the written rules, but could hurt a player. All are in piece 105, after the opening find.

1. **A resumed hunt doesn't say that a mark is set, and that now costs points.** Press Space, ] four times and q, and start again. The mark is off the screen, and "Welcome back" takes the place of "Now mark the other end". Only a faint shading shows it, and under NO_COLOR nothing does. Space, meant as a first mark, is a miss and costs 2. Should the greeting mention the mark?
2. **Enter can cost points where she may not mean it as a mark.** With a mark set elsewhere, f and Enter show a find, and a second Enter is a miss. So is Enter as an answer to q's question, "You may lose your latest finds and tips". Should a key that takes the question back do nothing else?
3. **If the file is damaged during play, q loses the whole hunt without asking.** Cut piece-105.hunt in half while the game is open, and press q. The screen never says "Not saved". The game exits with 1 and says why only then, when the one good copy is gone. Should q stay in the game when its save fails like this, or keep the hunt under another name?
4. **A sound hunt behind a symbolic link is called damaged.** If piece-105.hunt is a link to a file in another folder, `--piece 105` exits with 1 and `--list` leaves it out, after advice about package.stet that's meant for a programmer. With a link to a file in the same folder, the hunt resumes, but no save succeeds. Linking the whole folder works. Should linked files work too?
5. **A finished hunt's score can still fall, for good.** With all 24 found, a miss costs 2, and there's nothing left to win them back with. Should the score be final?
6. **The previous version calls a hunt damaged once this one has opened it,** even with no miss. It leaves the file alone. That matters only if two versions share a folder.
