# Notes

## Open questions
- **Should a picture ever come down?** The spec only adds pictures, so nothing removes one, and the
  wall can fill for good. A daily quota for each address is all that slows a vandal.
- **Does a picture "need" its dark dots?** We say yes: a later picture may not glint in the blanks
  of an earlier one. Earlier glints may show in a later picture's blanks, since those tiles can't
  be turned, and its artist is told.

## Rules that must always hold
1. A tile glints for me only when its tilt reflects a flame toward me.
2. Once my picture is hung, every dot of it glints from my spot at my moment.
3. Nobody's later picture turns one of my tiles, or lights one of my blanks.
4. A drawing is hung whole or refused whole, and a refusal leaves the wall untouched.
5. A picture that I was told is hung, or that I found, is still so after a crash.
6. Nobody is told my picture's spot and moment until they have seen it on the wall.
