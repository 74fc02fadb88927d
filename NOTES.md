# Notes

## Rules that must always hold
1. If I mark the first and last notes of a passage that has the tune's intervals and proportional rhythm under an allowed disguise, it counts, whether or not anyone planted it. Nothing else counts.
2. A find is named for the disguise that it really has.
3. Only real sightings score, each once, whatever is in the folder of saved hunts.
4. My score is always my finds' points less what my misses cost me, and is never below 0.
5. No pair of notes costs me twice, and the two ends of a real sighting never cost me anything.
6. Every piece has thousands of notes, with the tune hidden throughout: upside down, backward, quick, stretched, shared, and once over a hundred bars in the bass.
7. I can see every planted tune whole at some zoom, with its notes distinct, and I need no tip for that.
8. Paging from one end of a piece to the other shows me every moment at which a note sounds, at any zoom and screen size, from any voice.
9. My cursor is always on a note that's on the screen. After a scroll, Home or End, my mark is where I left it.
10. I never lose a find as I play, and no game ever removes a saved find, tip or miss.
11. Leaving and coming back changes nothing: I have the same finds, tips, misses and score as if I'd played in one sitting, even if the game was killed, unless it said "Not saved".
12. One press of q never ends the game unless all my finds, tips and misses are saved at that moment.
13. A key that takes q's question back changes no find, tip, miss, mark or place.

## Other rules that a player would notice

### Pieces and sightings
- A piece has 256 bars, with 24 planted tunes and six decoys. A decoy has one wrong inner note.
- The scale is C major, and any third in it matches any other third.
- A passage is eight notes, each of which starts as the one before it ends. They may be in any voices, and whatever else sounds meanwhile doesn't matter.
- A disguise may have any starting pitch, any of the four forms, any ratio of speed and any sharing between voices, in any combination. A tune's first and last notes differ in pitch and in length, so a sighting has just one form.
- The total in the title counts every sighting once, and the hunt is finished when she has found that many. It includes accidental sightings, and about one piece in twenty has one.
- Two sightings that share some notes both score. Two voices never sound the same pitch at once, so one passage can't be claimed again in another voice.

### Marks and the score
- A first mark is on the cursor's note. It stays there until she marks again, takes it back or is shown a tip. Marking the same note twice takes it back.
- Only a new find or a miss changes the score. Moving the tune to another pitch isn't named, and earns no points.
- A miss that costs something begins its message with "-2 " or "-1 ". A pair that she missed with no points may cost later. Misses cost in a finished hunt too.
- A miss whose two ends suit the tune says which note is the first wrong one.

### Tips
- A tip shows the hidden sighting that has the cursor's note. If none has, it shows the one whose fifth note starts nearest in time, in any voice.
- It goes to a view with all eight notes, each at least two columns wide, and puts the cursor on the fifth.
- Half points are rounded down. Asking again for the same sighting costs nothing more.
- In a finished hunt, t says "There's nothing left to find. Bravo!" in place of a mark's reminder, and the mark stays.

### Moving
- _ zooms out as - does, and = zooms in as + does.
- From far away, the cursor skips haze that's in its own column, but never a bar.
- A scroll moves the view by half the roll's width, or by less at an end of the piece or to make room behind the cursor. It moves as long as there's music on that side. It goes farther only if the screen would have no note, and then just until one shows.
- Home shows the start of bar 1, and End the end of the last bar. If that screen would have no note, they stop with the outermost note still in view, and so does a scroll.
- A scroll lands half the roll's width from the cursor, and Home and End land on the piece's first and last moments. The cursor takes the note of her own voice that's nearest to that moment, of those on the screen. If there's none, it borrows the nearest in any voice, the higher voice on a tie. A note is on the screen if any of its time is, even as haze.
- An arrow key, a mark or a tip makes a borrowed voice her own even if the key does nothing else, and so does showing a find from the logbook. A zoom, a resize, Esc and the help don't.
- If a sighting is 32 to 48 columns wide and its start is on the screen, stepping along it keeps its start in view. At its last note all eight are in view, each at least two columns wide.

### The screen
- With 39 rows or more, each pitch has a row. With fewer, two pitches share a row, and below 24 the roll shows the whole range of the cursor's voice. A tip or the logbook moves it up or down if its sighting needs that, until the next key. Spare rows list the latest finds.
- A screen that's too small ignores all the game's keys but q, so q's question stays there.
- One note's solid bar never runs into another's. A note that's a single column wide, and whose pitch comes again at once, is drawn faint.
- The stretch from the mark to the cursor is faintly shaded, which doesn't show in 16 colors or under NO_COLOR.
- Under NO_COLOR the voices look alike, and finds are brighter than the other notes.
- On a note that two finds share, the status line names the one that she found later, even if she chose the other in the logbook.
- A name is never cut short. Under the roll, one that doesn't fit shrinks to a diamond, and elsewhere it leaves out its voices. On the ruler, a bar's number that doesn't fit is left out.
- A score of 1 reads "1 point".
- There's no sound.

### The help and the logbook
- Any key but Ctrl-C, Ctrl-Z and Ctrl-L closes the help and does nothing else. That includes q, unless the screen is too small to show the help.
- The logbook lists each find once, by where it starts, and the earlier found first on a tie.
- It counts a hidden sighting under each kind that's true of it. "plain" counts those that have no disguise at all.
- Nothing that she does in it changes her finds, tips, misses or mark. Enter closes it when it shows a find, so a second Enter is a mark, and may be a miss.

### Starting
- "Saved last" goes by the order of the saves, even if the clock is set back or the files are copied. Resuming a hunt and leaving it is a save.
- If the hunt that a start with no piece would resume is open in another game, it says so and exits with 1. It doesn't try the next one.
- A folder that can be read but not written, or a full disk, gets the usual welcome, and "Not saved" comes with the first find or tip. A hunt that does resume gets "Welcome back", whatever else is wrong with its folder.
- If `--list` can't read a folder that's there, or has neither `--saves` nor a home folder, it says why and exits with 1.

### Saving and quitting
- A save comes before the screen shows the find, the miss or the tip, even a tip that she has had before. A hunt with no find and no tip isn't saved, and q leaves it at once.
- Her saved place is her cursor, her own voice, her view and her mark.
- Every page says "Not saved" once a new find, a new tip, a miss's cost or q has failed to save, and until a save works. Taking q's question back doesn't clear it.
- q saves first and asks if that fails, even with nothing new to save, in a finished hunt, in the logbook and on a screen that's too small.
- The score is printed on the way out. Only then does standard error say why the last save failed, if it did, and a second q then exits with 1. Ctrl-C exits with 130 either way.
- With no `--saves` and no home folder, every save fails. One also fails if the hunt's file has been damaged or made a link meanwhile, or holds a hunt that this game didn't grow from.
- If a piece's lock file is a link, wherever it points, its hunt resumes but can't be saved until the link is removed.

### Damaged and older hunts
- A saved hunt is damaged if it can't be read, is cut short or garbled, or holds what play couldn't produce: another piece's hunt, no find and no tip, a find or a tip that's no sighting or is there twice, a miss that couldn't have cost what it did, a cursor or a mark on no note, or a view that's off the piece or hides the cursor. A file that's only been reformatted still opens.
- A damaged hunt's piece is never the random one, and `--new` warns of it too.
- A hunt that was saved before misses had a cost opens with no misses. Once this version has saved it, that older version calls it damaged.
