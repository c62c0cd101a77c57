# Notes

## Open questions about the spec
- **May a point off the sheet make a guide spare?** The ticket lets a reordered step use "any points that the steps before it establish". Taken to mean points that a lesson could use, within 2.05 times OA of the center. With points farther out, about one lesson in 300 would have a spare guide and change, such as `--symmetry 6 --steps 13 --seed 930364`.

## Rules that must always hold
1. A student is never asked to use a point that an earlier step hasn't established, apart from the two starting points.
2. A student is never asked to use a crossing that's too shallow to locate by hand, which is under 25 degrees, whether as a center, to open the compass or to lay the straightedge.
3. A lesson never has more steps than the budget. A step is one symmetrical family of circles or lines. The inking counts as a step, and marking the two starting points doesn't.
4. A student never draws a guide that could be skipped, even by taking the steps in another order.
5. Every petal is closed, and its edges lie on guides that the lesson draws.
6. The ornament has the symmetry that was asked for.
7. A save never changes or removes a file that no lesson saved, within the limit that README.md gives.
8. A student never has to pick a point, other than O or A, that has another firm crossing within 2 mm.

## Other rules
- The two starting points are the center, O, and a point A straight above it. The lesson gives a distance between them, rounded down to a whole millimeter, that keeps the work within 90 mm of O, for A4 or US Letter paper, and suits a compass that opens to 100 mm.
- Every point used lies within 2.05 times OA of the center. A guide may run off the sheet, and that part of it isn't needed.
- A circle's radius is from 0.15 to 2.05 times OA. A line's two points are at least 0.4 times OA apart.
- A point is crowded if it's under 2 mm from another crossing, at 25 degrees or more, of the guides of earlier steps. That's measured at the distance from O to A that the lesson prints. Guides that meet at the point itself don't crowd it.
- Any two guides part by at least 0.1 times OA somewhere, so that they can be told apart.
- Each circle is drawn about one found point and through another, even where the student could just keep the last circle's opening. So keeping the opening doesn't make a guide spare.
- A guide that isn't inked is needed only if, without it, the other guides can't be drawn in any order of the steps. Each step stays whole, and may use any points that the steps before it establish, crowded or not. The lesson needn't be the shortest possible one for its ornament.
- The first steps divide the first circle, and may draw only part of a family. Trimming may also leave only part of a helper family.
- An ornament has mirror symmetry as well as turning symmetry. It's a backing plate with up to seven rings of petals on it. Any two petals lie apart or one inside the other, so outlines may touch or share an edge, but never cross.
- A lesson may use fewer steps than the budget. It never uses more than 14 for a symmetry of 6, 15 for 4, or 16 for 12.
- Rosettes' numbers are on handouts, so a number whose lesson keeps these rules must go on giving the same words and files. One whose best design breaks a rule gives the next best.
- The seed also chooses the colors, and whether a round, lobed or pointed rim is preferred.
- A file that can't be read is taken to be the instructor's own. If several of hers are in the way, a refusal names the first.
