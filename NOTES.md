# Notes

## Rules that must always hold
1. If I mark the first and last notes of a passage that has the tune's intervals and proportional rhythm under an allowed disguise, it counts, whether or not anyone planted it.
2. Nothing else counts.
3. No sighting scores twice, and I never lose a find.
4. I can see every planted tune whole at some zoom, with its notes distinct, and I need no tip for that.
5. A find is named for the disguise that it really has.
6. Every piece has thousands of notes, with the tune hidden throughout: upside down, backward, quick, stretched, shared, and once over a hundred bars in the bass.
7. Paging from one end of a piece to the other shows me every moment at which a note sounds, at any zoom and screen size, from any voice.
8. After a scroll, Home or End, my cursor is on a note that's on the screen, and my mark is where I left it.
9. Leaving and coming back changes nothing: I have the same finds, tips, misses and score as if I'd played in one sitting, even if the game was killed, unless it said "Not saved".
10. Whatever is in the folder of saved hunts, only real sightings score, each once, and no game ever removes a saved find, tip or miss.
11. My score is always my finds' points less what my misses cost me, and is never below 0.
12. No pair of notes costs me twice, and the two ends of a real sighting never cost me anything.
13. One press of q never ends the game unless all my finds, tips and misses are saved at that moment.
14. A key that takes q's question back changes no find, tip, miss, mark or place.

## Other rules that a player would notice
- Intervals are counted in steps of the C major scale, so any third matches any other third.
- A passage is eight notes, each of which starts as the one before it ends. They may be in any voices, and whatever else sounds meanwhile doesn't matter.
- A disguise may have any starting pitch, any of the four forms, any ratio of speed and any sharing between voices, in any combination.
- Notes need only be distinct at some zoom. One that's a single column wide, and whose pitch comes again at once, is drawn faint so that the two don't merge.
- Each piece number keeps its notes.
- A piece has 256 bars, with 24 planted tunes and six decoys. A decoy has one wrong inner note.
- A refused claim whose two ends suit the tune says which note is the first wrong one.
- A miss that costs something begins its message with "-2 " or "-1 ". A free one isn't remembered, so its pair may cost later. Misses cost in a finished hunt too.
- A score of 1 reads "1 point".
- The total in the title includes accidental sightings. About one piece in twenty has one.
- Two sightings that share some notes both score. Two voices never sound the same pitch at once, so one passage can't be claimed again in another voice.
- A tune's first and last notes differ in pitch and in length, so a sighting has just one form.
- Moving the tune to another pitch isn't named, and earns no points. Half points are rounded down.
- A name is never cut short. Under the roll, one that doesn't fit shrinks to a diamond, and elsewhere it leaves out its voices. On the ruler, a bar's number that doesn't fit is left out.
- A tip shows the hidden sighting that has the cursor's note. If none has, it shows the one whose fifth note starts nearest in time, in any voice. Asking again for the same one costs nothing more.
- Marking the same note twice takes the mark back, and so does a tip.
- A scroll moves the view by half the roll's width, or by less at an end of the piece or to make room behind the cursor. It goes farther only if the screen would have no note, and then just until one shows.
- A scroll lands half the roll's width from the cursor. The cursor takes the note of her own voice that's nearest to that moment, of those on the screen. If there's none, it borrows the nearest in any voice, the higher voice on a tie. A note is on the screen if any of its time is, even as haze.
- Home and End land on the piece's first and last moments, and the cursor takes a note as it does after a scroll. If a piece ended with a whole screen of silence, End and a scroll would stop with its last note still in view, to keep rule 8.
- An arrow key, a mark or a tip makes the cursor's voice her own, even if the key does nothing else. A zoom, a resize, Esc and the help don't.
- From far away, the cursor skips haze that's in its own column, but never a bar.
- With 39 rows or more, each pitch has a row. With fewer, two pitches share a row, and below 24 the roll shows the pitches around the cursor's voice. A tip moves it up or down if its sighting needs that, until the next key. Spare rows list the latest finds.
- Under NO_COLOR the voices look alike, and finds are brighter than the other notes.
- A hunt is saved before the screen shows a new find, a miss that costs something or any tip, and on leaving by q, Ctrl-C or a signal. One with no find and no tip isn't saved. One that was saved before misses had a cost has no misses.
- The screen says "Not saved" once a new find, a new tip, a miss's cost or q has failed to save, and until a save works. Taking q's question back doesn't clear it.
- q saves first and asks if that fails, even with nothing new to save, in a finished hunt, in the logbook and on a screen that's too small. With no find and no tip, it leaves at once. In the help, it only closes the help. A screen that's too small ignores the game's other keys, so the question stays there.
- The score is printed on the way out. If the last save fails, standard error says why, and the second q exits with 1. Ctrl-C leaves at once, with exit code 130 either way.
- A saved hunt is damaged if it can't be read, is cut short, or holds what play couldn't produce: another piece's hunt, no find and no tip, a find or a tip that's no sighting or is there twice, a miss that couldn't have cost what it did, a cursor or a mark on no note, or a view that's off the piece or hides the cursor. It's never changed, and its piece is never the random one. `--new` warns of it too.
- A save fails if the hunt's file has been damaged or made a link meanwhile, or holds a hunt that this game didn't grow from, as when the folder was out of reach at the start. Two hunts are never merged.
- If a piece's lock file is a link, wherever it points, its hunt resumes but can't be saved until the link is removed.
- "Saved last" goes by the order of the saves, even if the clock is set back or the files are copied. Resuming a hunt and leaving it is a save.
- If the hunt that a start with no piece would resume is open in another game, it says so and exits with 1. It doesn't try the next one.
- A folder that can be read but not written, or a full disk, gets the usual welcome, and "Not saved" comes with the first find or tip. A hunt that does resume gets "Welcome back", whatever else is wrong with its folder.
- With no `--saves` and no home folder, the folder counts as unusable. If `--list` can't read a folder that's there, it says why and exits with 1.
- In the logbook, "plain" counts the sightings that have no disguise at all. Enter makes the cursor's voice her own, and moves a short roll up or down, as a tip does.
- There's no sound.
