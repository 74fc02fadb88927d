# Notes

## Open questions about the spec
- **Are intervals counted in semitones or in scale steps?** In scale steps, as a fugue's answer is. The piece stays in C major, so any third matches any other third, and a tune keeps its shape on the screen wherever it's moved.
- **What is a passage?** Eight notes, each of which starts as the one before it ends. They may be in any voices, and whatever else sounds meanwhile doesn't matter.
- **Which disguises are allowed?** Any starting pitch, upside down, backward, stretched or quickened by any ratio, and shared between any voices, in any combination.

## Rules that must always hold
1. If I mark the first and last notes of a passage that has the tune's intervals and proportional rhythm under an allowed disguise, it counts, whether or not anyone planted it.
2. Nothing else counts.
3. No sighting scores twice, and I never lose a find.
4. I can see every planted tune whole at some zoom, with its notes distinct.
5. A find is named for the disguise that it really has.
6. Every piece has thousands of notes, with the tune hidden throughout: upside down, backward, quick, stretched, shared, and once over a hundred bars in the bass.
