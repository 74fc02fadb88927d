# Find the Hidden Tune

A hunting game for the terminal. You're shown a tune of eight notes, and a piece of thousands of notes for four voices, drawn as colored bars by pitch and time. The tune hides in it at least 24 times: upside down, backward, quickened, stretched, and passed between voices. Mark a sighting's first and last notes, and it lights up and names its disguise.

Intervals are counted in scale steps, so a sighting may have a minor third where the tune has a major one.

Quick versions show only up close. From farther away, short notes fade into a haze and the slow versions stand out, down to one that takes 128 bars in the bass.

## Playing

    stet build
    tmp/main              # the unfinished hunt that was saved last, or else a new piece
    tmp/main --piece 7    # resume or begin this piece, which is the same every time
    tmp/main --new        # a random piece that has nothing saved
    tmp/main --list       # each saved hunt's score, last saved first

It needs a terminal of at least 72 by 16, and looks best with 256 colors and 24 rows or more. The piece opens with the plain tune, so for a first find press Space, → seven times, and Space again.

| Key | What it does |
|-|-|
| ← → or h l | Go to the previous or next note, across any rest |
| ↑ ↓ or k j | Go to the voice above or below |
| [ ], H L or PgUp PgDn | Scroll half a screen |
| Home End or g G | Jump to the start or the end of the piece |
| - + | Zoom out or in |
| Space or Enter | Mark one end of a sighting, and then the other |
| Esc or Backspace | Take the mark back |
| t | Show the nearest hidden sighting, which halves its points |
| f | Open the logbook |
| ? | Help |
| q | Save and quit |

If a scroll or a jump leaves your voice with no note on the screen, the cursor borrows another voice, which the status line names, until a later one brings yours back. An arrow key, a mark or a tip makes the cursor's voice your own.

A find is worth 10 points, and 5 more for each of these: upside down, backward, at another speed, and shared.

A miss, which is a claim that's refused, costs 2 points. Your score never goes below 0, so with 1 point a miss costs 1, and with none it's free and forgotten. Once a pair of notes has cost you anything, it's free for the rest of the hunt, in either order. Claiming a find again, marking one note twice and taking a mark back aren't misses.

The logbook counts what's still hidden, for free, lists your finds, and gives the sum that you've lost on misses. ↑ ↓ or k j choose one, Enter shows it whole and keeps your mark, and Esc or f goes back.

## Saved hunts
Each piece has one saved hunt: your finds, your tips, your misses and your place. A mark comes back too, and the greeting then says that it's set. A hunt is saved at each find, tip or miss that costs you, and when you leave. Hunts live in .hidden-tune in your home folder, or in the folder that `--saves FOLDER` names, so use another folder to replay a piece. Piece 7's hunt is the file piece-7.hunt, and the empty .piece-7.lock beside it keeps a second game out while the piece is open.

If the folder can't be made or read at the start, or there's no home folder, you get a new hunt and the greeting "Can't reach your saved hunts. This new one may never be saved." Two hunts are never merged, so it can't be saved if that piece turns out to have one already.

If a save fails, play goes on, and the title says "Not saved". q always tries to save first, and if it can't, the game stays and asks. A second q tries once more, and leaves either way. Any other key takes the question back and does nothing else, though Ctrl-C, Ctrl-Z and Ctrl-L keep their meanings.

Ctrl-C and signals try one save and leave at once, without asking. If that save fails, you lose whatever isn't in the file. That's the whole hunt if the file was damaged or lost while you played, even though the screen never said "Not saved".

A damaged hunt is named on standard error and never changed, so move its file away to begin that piece again.

A hunt's file can't be a symbolic link, wherever it points. The game treats one as it does a damaged hunt, and never changes it or its target. Put the file itself there, or link the whole folder, which works.

## What's proved
The proofs don't rule out a crash. They cover what each action does and how the notes are laid out. Which key does which action, and what's then painted or printed, are only tested.

- **What counts.** If the two marked notes are the ends of a passage with the tune's intervals and proportional rhythm, in any of its four forms and in any voices, that passage counts, planted or not. Nothing else counts.
- **The mark.** A first mark is on the cursor's note. It stays there until you mark again, take it back or get a tip, however you move, scroll or zoom.
- **Paging.** With the cursor on the screen, at any zoom and width and in any voice, a scroll passes over no moment at which a note sounds. It moves the view the way you asked for as long as there's music beyond it, and by half a screen at most, unless that would show only silence. Then it stops at the first note past the silence. Home shows the start of bar 1 and End the end of the last bar, unless that screen would have no note.
- **The cursor.** It's always on a note of the piece and within the width of the screen, even in a resumed hunt. A scroll, Home or End lands on a moment, and the note picked for the cursor is the nearest on the screen in your own voice, or else in any voice, the higher on a tie. Which moment that is, and which voice is your own, are only tested.
- **Keeping finds.** No key, resize or timer loses a find or a miss that cost you, or changes the piece or the tune.
- **The score.** No sighting scores twice. Your score is always your finds' points less what your misses cost, and is never below 0. Of all your actions, only a mark that makes a new find or a miss changes it. A find adds its points. Those are as given above, and are halved only if a tip showed you that sighting.
- **Misses.** Marking two different notes is a miss exactly when they aren't the ends of a real sighting, so those never cost you anything. A miss costs 2 points, or all that you have if that's less, unless its pair has cost you before, in either order. Then it's free, so no pair costs you twice. A free miss isn't recorded.
- **The disguise.** A find is taken to be upside down, backward or shared exactly when it is. The ratio by which it's stretched or quickened is true of each of its notes, and if it has none, each note is as long as written. Putting that into words is only tested.
- **The total.** It has every sighting in the piece, each just once. The hunt is complete exactly when none is still hidden, which is just when your count reaches the total. Until then a tip always picks a hidden one. If the cursor is on a note of a hidden one, the tip picks one that has that note.
- **Seeing a sighting whole.** Every sighting has a view with all eight notes within the width of the screen, each at least two columns wide, and a tip goes to that view. At any zoom, one note's solid bar never runs into another's. A short screen has rows for all eight notes while a tip or the logbook shows a sighting, and otherwise for the whole range of the cursor's voice.
- **Seeing it with no tip.** Zoom until a sighting is 32 to 48 columns wide, with its start on the screen. As you step along it with the arrow keys, its start stays in view. When you reach its last note, all eight are within the width, each at least two columns wide, even on the smallest screen. That each planted tune has such a zoom, and that the keys reach its notes, is only tested.
- **Coming back.** Once a hunt has a find or a tip, what the game keeps of it is enough to resume with the same finds, tips, misses, score, cursor, own voice, view and mark. Writing that to the file and reading it back are only tested. Whatever a file holds, a resumed hunt has only real sightings as finds, each once, no pair that cost twice, no charge for a real sighting's ends and no score below 0.
- **Saving.** A new find, a new tip or a miss that costs you counts as unsaved at first, and the key that made it asks for a save. Unless its question is already showing, q asks for a save of your hunt as it is then, and quits exactly if that's reported to have worked. Otherwise it puts the question, and the hunt counts as unsaved. A second q quits. That a save which is reported to have worked has put your latest move in the file, that a second q tries again, that only a successful one clears "Not saved", and that the lock keeps a second game out are only tested.
- **Taking q's question back.** A key that does so, or that closes the help, changes no find, tip, miss, mark or place, and doesn't open, close or move in the logbook, or quit.
- **The logbook.** Nothing that you do in it changes your finds, tips, misses or mark. Its list has each find once, by where it starts, and showing one goes to the view that a tip would. The sightings that it counts are exactly the hidden ones, each taken to be plain, upside down, backward, stretched, quickened or shared exactly when it is. Adding them up, and the order on a tie, are only tested.
- **Links.** The game opens or saves a hunt's file or its lock only after seeing that it isn't a link. What it says of a link, and that a linked folder works, are only tested.
- **Listing.** The code that lists your hunts can only read files.

## What's only tested
- That the composer plants real sightings, of every kind and throughout the piece, and writes thousands of notes. This is tried on generated piece numbers.
- That the zoom, move and scroll keys alone bring each planted tune whole onto the screen. A simulated player does so at 72 by 16 in generated pieces, and at five other sizes in one piece.
- Painting. Sightings are read back from the screen in 256 colors, in 16 and under NO_COLOR, while they're hidden, marked, half lit and lit. A seam between two bars is tried in every shade.
- The words that name a disguise, which are read back for every form and every speed that fits in a piece, and that they aren't cut short on a narrow screen.
- The bar numbers on the ruler, which are read back at every zoom as it scrolls.
- The count and the score as the title shows them, which are compared with a plain tally.
- The cost in a miss's message, the sum in the logbook, and that a hunt which was saved before misses had a cost still opens.
- The keys, the help, that a tip asked for between sightings shows the nearest, and the wrong note of a near miss.
- That whatever the screen showed without "Not saved" outlasts a kill, a power cut or a failing disk, on a simulated machine, and so does a hunt that you left with one q. Kills, locks, links and a folder that comes and goes are also tried on the built program.
- That the screen has mentioned any mark that's set, in this sitting. This is tried on generated keys and restarts.
- Which hunt a start resumes, its warning if it can't look for one, the order of `--list`, and the messages and exit codes.

## What's checked at run time
That each of the composer's notes fits in the piece and covers no other, that the piece has its opening note, that a tune's two ends differ in pitch and in length, that both notes of a claim are in the piece, and that a scroll or a jump finds a note for the cursor.

Every save first loads the piece's saved hunt, and refuses to replace it if it's damaged, or if that would lose a find, a tip, a miss or some of a find's points. It's proved that no save skips that check. That it reads the right file, and notices one that's cut short or garbled, is only tested.

## The code
The rules are in src/tune.stet, piece.stet, sighting.stet, disguise.stet, miss.stet and hunt.stet. planting.stet and composer.stet write a piece, and camera.stet and roll.stet lay it out. app.stet and cursor.stet have the player's state, and view.stet has the keys and the screen, whose parts most of the remaining files draw. snapshot.stet says what's kept of a hunt, saves.stet reads and writes the folder, piece_lock.stet keeps other games out, and sitting.stet uses those to begin and save a game. The folder saved/ records the layout of the files.
