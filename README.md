# Find the Hidden Tune

A hunting game for the terminal. You're shown a tune of eight notes, and a piece of thousands of notes for four voices, drawn as colored bars by pitch and time. The tune hides in it at least 24 times: upside down, backward, quickened, stretched, and passed between voices. Mark a sighting's first and last notes, and it lights up and names its disguise.

Intervals are counted in scale steps, so a sighting may have a minor third where the tune has a major one.

Quick versions show only up close. From farther away, short notes fade into a haze and the slow versions stand out, down to one that takes 128 bars in the bass.

## Playing

    stet build
    tmp/main              # a random piece
    tmp/main --piece 7    # the same piece every time

It needs a terminal of at least 72 by 16, and looks best with 256 colors and 24 rows or more. The piece opens with the plain tune, so for a first find press Space, → seven times, and Space again.

| Key | What it does |
|-|-|
| ← → or h l | Go to the previous or next note, across any rest |
| ↑ ↓ or k j | Go to the voice above or below |
| [ ], H L or PgUp PgDn | Scroll half a screen |
| Home End or g G | Jump to the start or the end of the piece |
| - + | Zoom out or in |
| Space or Enter | Mark one end of a sighting, and then the other |
| Esc or Backspace | Take the mark back |
| t | Show the nearest hidden sighting, which halves its points |
| ? | Help |
| q | Quit |

If a scroll or a jump leaves your voice with no note on the screen, the cursor borrows another voice, which the status line names, until a later one brings yours back. An arrow key, a mark or a tip makes the cursor's voice your own.

A find is worth 10 points, and 5 more for each of these: upside down, backward, at another speed, and shared. A miss costs nothing.

## What's proved
The proofs are about calls that return, and don't rule out a panic. None of them reaches the painted screen.

- **What counts.** If the two marked notes are the ends of a passage with the tune's intervals and proportional rhythm, in any of its four forms and in any voices, that passage counts, planted or not. Nothing else counts.
- **The mark.** A first mark is on the cursor's note. It stays there until you mark again, take it back or get a tip, however you move, scroll or zoom.
- **Paging.** With the cursor on the screen, at any zoom and width and in any voice, a scroll passes over no moment at which a note sounds. It moves the view the way you asked for as long as there's music beyond it, and by half the roll's width at most, unless that would show only silence. Then it stops at the first note past the silence. Home shows the start of bar 1 and End the end of the last bar, unless that screen would have no note.
- **The cursor after a scroll, Home or End.** It's on a note of the piece, within the width of the screen. Given a voice and a moment, the note that's picked is that voice's nearest on the screen, or else any voice's nearest, the higher on a tie. Which moment a key lands on, and which voice is your own, are only tested.
- **Keeping finds.** No key, resize or timer loses a find, or changes the piece or the tune.
- **The score.** No sighting scores twice. Of all your actions, only a mark that makes a new find changes the score, and it adds that find's points. Those are as given above, and are halved only if a tip showed you that sighting. Which key does which action is only tested.
- **The disguise.** A find is taken to be upside down, backward or shared exactly when it is. The ratio by which it's stretched or quickened is true of each of its notes, and if it has none, each note is as long as written. Putting that into words is only tested.
- **The total.** It has every sighting in the piece, each just once. The hunt is complete exactly when none is still hidden, which is just when your count reaches the total. Until then a tip always picks a hidden one. If the cursor is on a note of a hidden one, the tip picks one that has that note.
- **Seeing a sighting whole.** For any sighting, there's a view in which the roll's layout has all eight notes within the width of the screen, each a bar at least two columns wide, and a tip goes to that view. At any zoom, the layout never runs one note's solid bar into another's. The rows that are chosen for a short screen hold all eight notes while a tip is shown, and at any other time the whole range of the cursor's voice.
- **Seeing it with no tip.** Say that a sighting takes 32 to 48 columns, and its start is on the screen. Then an arrow key that leaves the cursor within it keeps that start in view, and one that reaches its last note leaves all eight within the width, each at least two columns wide, even on the smallest screen. That each planted tune has such a zoom, and that the keys reach its notes, is only tested.

## What's only tested
- That the composer plants real sightings, of every kind and throughout the piece, and writes thousands of notes. This is tried on generated piece numbers.
- That the zoom, move and scroll keys alone bring each planted tune whole onto the screen. A simulated player does so at 72 by 16 in generated pieces, and at five other sizes in one piece.
- Painting. Sightings are read back from the screen in 256 colors, in 16 and under NO_COLOR, while they're hidden, marked, half lit and lit. A seam between two bars is tried in every shade.
- The words that name a disguise, which are read back for every form and every speed that fits in a piece, and that they aren't cut short on a narrow screen.
- The bar numbers on the ruler, which are read back at every zoom as it scrolls.
- The count and the score as the title shows them, which are compared with a plain tally.
- The keys, the help, that the cursor is on the screen after every key and resize, that a tip asked for between sightings shows the nearest, the wrong note of a near miss, and asking before q ends a hunt.

## What's checked at run time
That each of the composer's notes fits in the piece and covers no other, that a tune's two ends differ in pitch and in length, that both notes of a claim are in the piece, and that a scroll or a jump finds a note for the cursor.

## The code
The rules are in src/tune.stet, piece.stet, sighting.stet, disguise.stet and hunt.stet. planting.stet and composer.stet write a piece, and camera.stet and roll.stet lay it out. app.stet and cursor.stet have the player's state, and view.stet has the keys and the screen, whose parts the remaining files draw.
