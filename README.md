# Find the Hidden Tune

A hunting game for the terminal. You're shown a tune of eight notes, and a piece of thousands of notes for four voices, drawn as colored bars by pitch and time. The tune hides in it at least 24 times: upside down, backward, quickened, stretched, and passed between voices. Mark a sighting's first and last notes, and it lights up and names its disguise.

Quick versions show only up close. From farther away, short notes fade into a haze and the slow versions stand out, down to one that takes 128 bars in the bass.

## Playing

    stet build
    tmp/main              # a random piece
    tmp/main --piece 7    # the same piece every time

It needs a terminal of at least 72 by 16, and looks best with 256 colors and 24 rows or more. The piece opens with the plain tune, so for a first find press Space, → seven times, and Space again.

| Key | What it does |
|-|-|
| ← → or h l | Go to the previous or next note |
| ↑ ↓ or k j | Go to the voice above or below |
| [ ], H L or PgUp PgDn | Scroll half a screen |
| Home End or g G | Jump to the start or the end |
| - + | Zoom out or in |
| Space or Enter | Mark one end of a sighting, and then the other |
| Esc or Backspace | Take the mark back |
| t | Show the nearest hidden sighting, which halves its points |
| ? | Help |
| q | Quit |

A find is worth 10 points, and 5 more for each of these: upside down, backward, at another speed, and shared. A miss costs nothing.

## What's proved
- If the two marked notes are the ends of a passage with the tune's intervals and proportional rhythm, in any of its four forms and in any voices, that passage counts, planted or not. Nothing else counts.
- No sighting scores twice. A new find adds its points, any other claim leaves the score alone, and neither a claim nor a tip loses a find.
- A find that's recorded as upside down or backward really is.
- For any sighting, there's a zoom at which the roll's layout has all eight notes within the width of the screen, each at least two columns wide. At any zoom, the layout never runs one note's solid bar into another's.

## What's only tested
- That the composer plants real sightings, of every kind and throughout the piece, and writes thousands of notes.
- That the total in the title includes every sighting. It's compared with a plain model.
- Painting the layout on the screen, including which pitches are in view, and lighting up a find.
- The keys, the cursor and the tips, the words that name a disguise, and how many points it's worth.

The composer checks at run time that each of its notes fits in the piece.

## The code
The rules are in src/tune.stet, piece.stet, sighting.stet, disguise.stet and hunt.stet. planting.stet and composer.stet write a piece, and camera.stet and roll.stet lay it out. app.stet and cursor.stet have the player's state, and view.stet has the keys and the screen, whose parts the remaining files draw.
