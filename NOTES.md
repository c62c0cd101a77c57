# Notes

## Open questions about the spec
- Should rings that meet only at a point clash, if they look as though they share an edge? The ticket says that meeting at a point doesn't count, but names 4/12/456767 as a clash. Its two orange rings meet only at O, but leave it so close together that the ink hides the sliver between them for a tenth of the plate's radius. So a sliver that long counts as an edge, and a shorter one doesn't. That recolors about one rosette in forty, such as 6/10/1035, which would otherwise keep their colors.

## Rules that must always hold
1. A student is never asked to use a point that an earlier step hasn't established, apart from the two starting points.
2. A student is never asked to use a crossing that's too shallow to locate by hand, which is under 25 degrees, whether as a center, to open the compass or to lay the straightedge.
3. A lesson never has more steps than the budget. A step is one symmetrical family of circles or lines. The inking counts as a step, and marking the two starting points doesn't.
4. A student never draws a guide that could be skipped, even by taking the steps in another order.
5. Every petal is closed, and its edges lie on guides that the lesson draws.
6. The ornament has the symmetry that was asked for.
7. A save never changes or removes a file that no lesson saved, within the limit that README.md gives.
8. A student never has to pick a point, other than O or A, that has another firm crossing within 2 mm on her own paper. Where a step's own guides would make one, she's told to mark its dots first.
9. With `--arcs`, a student who draws only the pencil work shown finds every point in use, but O and A, at a crossing of 25 degrees or more from earlier steps, with 8 mm of both guides on each side.
10. With `--arcs`, every inked edge lies wholly on pencil work that the student has drawn.
11. With `--arcs`, a student draws no more pencil than the rules below call for.
12. Every point in use and the whole ornament lie at least 15 mm inside the sheet, and the compass never has to open past 100 mm or close below 5 mm.
13. A rosette's number never stands for a different rosette on different paper.
14. A save that fails leaves the earlier lesson as it was, or says that it couldn't. Even a killed save never mixes two lessons.
15. Two different rings, or a ring and the plate, never show in the same color on the two sides of an edge.

## Other rules
- The two starting points are the center, O, and a point A straight above it. The lesson gives the most whole millimeters between them that keep rule 12, with O in the middle of the sheet's shorter side.
- An exact fit counts, and so does one that's over by a millionth of a millimeter, for rounding. On 210 mm paper that's a thousandth, which the numbers on handouts were chosen with.
- A number's rosette is always chosen as for 210 mm paper. If the paper asked for is refused, the message gives its number. Where that paper both crowds a point and makes a circle too small, the reason given is the crowding.
- Every point used lies within 2.05 times OA of the center. A guide may run off the sheet, and that part of it isn't needed.
- A circle's radius is from 0.15 to 2.05 times OA. On paper, it's measured at the distance from O to A that the lesson prints, and exactly 5 mm will do. A line's two points are at least 0.4 times OA apart.
- A point is crowded if it's under 2 mm from another crossing, at 25 degrees or more, of the guides of earlier steps. That's measured at the distance from O to A that the lesson prints. Guides that meet at the point itself don't crowd it.
- Any two guides part by at least 0.1 times OA somewhere, so that they can be told apart.
- Each circle is drawn about one found point and through another, even where the student could just keep the last circle's opening. So keeping the opening doesn't make a guide spare, even where a lesson with arcs says to keep it.
- A guide that isn't inked is needed only if, without it, the other guides can't be drawn in any order of the steps. Each step stays whole, and may use any points that the steps before it establish, crowded or not. A point past 2.05 times OA never makes a guide spare, even if large paper has room for it. The lesson needn't be the shortest possible one for its ornament.
- The first steps divide the first circle, and may draw only part of a family. Trimming may also leave only part of a helper family.
- An ornament has mirror symmetry as well as turning symmetry. It's a backing plate with up to seven rings of petals on it. Any two petals lie apart or one inside the other, so outlines may touch or share an edge, but never cross.
- A lesson may use fewer steps than the budget. It never uses more than 14 for a symmetry of 6, 15 for 4, or 16 for 12.
- Rosettes' numbers are on handouts, so a number whose lesson keeps these rules must go on giving the same words and files. One whose best design breaks a rule on 210 mm paper gives the next best, unless a warning to mark dots or a change of colors mends it.
- The seed also chooses the colors, and whether a round, lobed or pointed rim is preferred.
- A shared edge makes a clash however short it is, but not where it's painted over. So does a sliver that's no wider than the ink, which is 1/150 of the plate's radius, for a tenth of that radius from its tip.
- In a rosette with a clash, each ring in turn keeps its color if it can. Rings with a third as long a sliver between them then get different colors too, if five can do it.
- If several files are in the way of a save, a refusal names the first that can't be read, or else the first of the instructor's own.
- A save also fails if it can't remove the old lesson's hidden files at the end. Those that it had removed are written again, so they have the same contents, but a new file's date and permissions.
- A failed save leaves hidden `.saving~` files only if the disk refuses to move or remove them. The next save that succeeds clears them away.

### With `--arcs`
Lengths are along the guide, on paper, at the printed distance from O to A.
- A guide is needed along every inked edge that lies on it, the plate's too.
- It's also needed at each point in use (any dot), but O and A, where it crosses another guide at 25 degrees or more, if both come before the step that first uses that point.
- The pencil runs on 8 mm each way past whatever is needed, even into the 15 mm margin.
- On a circle, any gap then left that's under 20 mm is drawn too. A circle about O is always whole.
- A line is one piece, and is needed at its own two points too, even if they're O or A.
- After any warning to mark its dots, a step first says where its P and its Q are. Of the pairs of earlier guides that cross there at 25 degrees or more, it names the one whose later step is earliest, and then whose other step is earliest.
- A step whose circles are all whole says to draw circles. Any other counts its red and its blue arcs, and a whole circle counts as one.
- The steps share one scale, at which no pencil work is cut off. The dashed rest of a red circle isn't pencil work, and may be.
- Captions are in smaller type, so that they fit panels of the same size.
