# Find the Hidden Tune

This is a hunting game for musicians, which runs in a terminal. You're shown a tune of eight notes, and a piece of thousands of notes for four voices, drawn as colored bars by pitch and time. The tune hides in it at least 24 times: upside down, backward, quickened, stretched, and passed between voices. Mark a sighting's first and last notes, and it lights up and names its disguise.

Intervals are counted in scale steps, so a sighting may have a minor third where the tune has a major one.

Quick versions show only up close. From farther away, short notes fade into a haze and the slow versions stand out, down to one that takes 128 bars in the bass.

## A first hunt
The game needs a terminal of at least 72 by 16, and looks best with 256 colors and 24 rows or more. Build it, and begin piece 105 with a new folder for its saved hunt:

    stet build
    tmp/main --piece 105 --saves tmp/first-hunt

1. Every piece opens with the plain tune, and the cursor is on its first note. Press Space, → seven times, and Space again. The status line says "+10 plain, in the alto", and the title says "1 of 24 found, 10 points".
2. Press t for a tip. The status line says "The cursor is in one: quickened ×2".
3. Press ← four times to reach that sighting's first note, and then Space, → seven times, and Space. The status line says "+7 quickened ×2, in the soprano".
4. Press q. The game saves your hunt and prints "Piece 105: 2 of 24 found, 17 points."

## Playing
There are four ways to run it:

    tmp/main              # Resume the unfinished hunt that was saved last, or begin a new piece.
    tmp/main --piece 7    # Resume or begin this piece, which has the same notes every time.
    tmp/main --new        # Begin a random piece that has nothing saved.
    tmp/main --list       # Print each saved hunt's score, last saved first.

| Key | What it does |
|-|-|
| ← → or h l | Go to the previous or next note, across any rest |
| ↑ ↓ or k j | Go to the voice above or below |
| [ ], H L or PgUp PgDn | Scroll half a screen |
| Home End or g G | Jump to the start or the end of the piece |
| - + | Zoom out or in |
| Space or Enter | Mark one end of a sighting, and then the other |
| Esc or Backspace | Take the mark back |
| t | Show the nearest hidden sighting, which halves its points |
| f | Open the logbook |
| ? | Open the help |
| q | Save and quit |

If a scroll or a jump leaves your voice with no note on the screen, the cursor borrows another voice, which the status line names, until a later one brings yours back. An arrow key, a mark or a tip makes the cursor's voice your own.

A find is worth 10 points, and 5 more for each of these: upside down, backward, at another speed, and shared.

A miss, which is a claim that's refused, costs 2 points. Your score never goes below 0, so with 1 point a miss costs 1, and with none it's free and forgotten. Once a pair of notes has cost you anything, it's free for the rest of the hunt, in either order. Claiming a find again, marking one note twice and taking a mark back aren't misses.

The logbook counts what's still hidden, for free, lists your finds, and gives the sum that you've lost on misses. ↑ ↓ or k j choose one, Enter shows it whole and keeps your mark, and Esc or f goes back.

## Saved hunts
Each piece has one saved hunt: your finds, your tips, your misses and your place. A mark comes back too, and the greeting then says that it's set. A hunt is saved at each find, tip or miss that costs you, and when you leave. Hunts live in .hidden-tune in your home folder, or in the folder that `--saves FOLDER` names, so use another folder to replay a piece. Piece 7's hunt is the file piece-7.hunt, and the empty .piece-7.lock beside it keeps a second game out while the piece is open.

If the folder can't be made or read at the start, or there's no home folder, you get a new hunt and the greeting "Can't reach your saved hunts. This new one may never be saved." Two hunts are never merged, so it can't be saved if that piece turns out to have one already.

If a save fails, play goes on, and the title says "Not saved". q always tries to save first, and if it can't, the game stays and asks. A second q tries once more, and leaves either way. Any other key takes the question back and does nothing else, though Ctrl-C, Ctrl-Z and Ctrl-L keep their meanings.

Ctrl-C and signals try one save and leave at once, without asking. If that save fails, you lose whatever isn't in the file. That's the whole hunt if the file was damaged or lost while you played, even though the screen never said "Not saved".

A damaged hunt is named on standard error and never changed, so move its file away to begin that piece again.

A hunt's file can't be a symbolic link, wherever it points. The game treats one as it does a damaged hunt, and never changes it or its target. Put the file itself there, or link the whole folder, which works.

## What's proved
These hold for every piece and whatever you do, as long as the game doesn't crash. They're about the game's state and where its notes are laid out.

- **What counts.** Marking the ends of any passage with the tune's intervals and proportional rhythm counts, in any of its four forms, planted or not. Nothing else counts. The disguise that the game works out for a find is the one that it has.
- **The score.** Finds, tips and misses score as given above. No sighting scores twice, no pair of notes costs you twice, and no key loses a find.
- **The total.** It has every sighting once. The hunt is finished just when none is hidden, and until then a tip picks a hidden one.
- **Seeing a sighting.** Each one has a view with all eight notes distinct and within the screen's width. A tip and the logbook go to that view.
- **Moving.** A scroll skips no music. The cursor is always on a note and within the screen's width, and moving it never moves your mark.
- **Looking is free.** Using the logbook, closing the help and taking q's question back change no find, tip, miss or mark.
- **Saving.** A new find, a new tip or a miss that costs you asks for a save, and so does quitting with q. One q quits only if that save is reported to have worked.
- **Coming back.** Once a hunt has a find or a tip, what the game keeps is enough to resume it as it was. Whatever a file holds, only real sightings score, each once.
- **Your files.** A hunt's file or its lock is opened only after it's been seen not to be a link, and `--list` changes no file.

## What's only tested
- **The pieces.** Tests on generated piece numbers check that each has thousands of notes, with real sightings of every kind throughout.
- **The keys.** Tests check which key does what, where a scroll lands, which voice is your own and that a tip shows the nearest sighting. A simulated player brings each planted tune whole onto the screen with no tip.
- **The screen.** All that's painted or printed is only tested. Tests read back the notes in 256 colors, in 16 and under NO_COLOR, along with the ruler, the names of disguises, the score, the help, the logbook and the messages.
- **The disk.** Tests check that a save reaches the file and is read back, and that whatever the screen showed without "Not saved" outlasts a kill, a power cut or a failing disk. They run on a simulated machine. Kills, locks, links and a folder that comes and goes are also tried on the built program.
- **Starting and leaving.** Tests check which hunt a start resumes, its warnings, that a lock keeps a second game out, the order of `--list`, the save after Ctrl-C or a signal, and the exit codes.

## What's checked at run time
Every save first loads the piece's saved hunt, and refuses to replace it if it's damaged, or if that would lose a find, a tip, a miss or some of a find's points.

The game also checks that each of the composer's notes fits in the piece and covers no other, that the piece has its opening note, that a tune's two ends differ in pitch and in length, that both notes of a claim are in the piece, and that a scroll or a jump finds a note for the cursor.

## The code
The code is in src/, and saved/ records the layout of a hunt's file.

- The rules are in tune.stet, piece.stet, sighting.stet, disguise.stet, miss.stet and hunt.stet.
- planting.stet and composer.stet write a piece, and camera.stet and roll.stet lay it out.
- app.stet and cursor.stet have the player's state. The folder app/ has a part for each thing that she does, and app/saving.stet decides when a key saves.
- view.stet has the keys and the pages, whose parts most of the remaining files draw.
- snapshot.stet says what's kept of a hunt, saves.stet reads and writes the folder, piece_lock.stet keeps other games out, and sitting.stet uses those to begin and save a game.

A module's own tests are beside it. Tests that play the whole game are in src/play/, with a file for each subject, such as help.tests and quitting.tests, and their helpers in session.tests and machine.tests. The scripts in test/ run the built program. `stet prove` checks the proofs, and `stet test --scripts` runs all the tests.
