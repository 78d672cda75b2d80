# Notes

## Open questions
- SPEC.md doesn't say what happens to a statement that no envelope can hold. For now it's split
  across several, with its notices in the first. Should such statements be set aside instead?
- SPEC.md doesn't say which leaflet wins when there isn't room for all. For now the one that's
  listed first does, even if two later ones could have gone in its place.

## Rules that must always hold
1. The page counts that layouts are compared by are exactly those of a plain paginator.
2. Every row is printed once, in order, and no page runs over.
3. A heading is never stranded at the foot of a page, and a total is never parted from its last
   entries. A layout that can't manage that for every statement is never recommended.
4. Every customer gets all of their sheets and all of their required notices.
5. An optional leaflet never raises the postage.
6. No envelope is overfilled or goes out with too little postage.
