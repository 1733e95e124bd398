# Notes

## Open questions about the spec
- **What if the artist's last pose differs from her first?** Her keys can't be changed and the loop
  has to close, so the scene is refused, with the part's name. That includes a whole turn: 360
  degrees isn't taken to equal 0.
- **What does the tolerance measure?** Here it is pixels on the canvas, between the outline of a
  chain as its remaining keys play it and its outline with a key on every frame.
- **May she key a tail herself?** Here she may. The motion is eased into her pose and out again.

## Rules that must always hold
1. My own keyframes are never changed, moved or dropped, and each plays exactly as I posed it.
2. The loop ends on exactly the pose that it opens with.
3. A generated key is removed only if every frame stays within my tolerance without it.
4. The picture plays the keys in the table, and nothing else.
5. My files are never overwritten by what's made from them.

## Other rules
