# Notes

## Open questions about the spec
There are none.

## Rules that must always hold
1. **Points.** A student only uses O, A and firm crossings of earlier steps' guides, whether as a center, to open the compass or to lay the straightedge. A crossing is firm if it's at 25 degrees or more.
2. **Budget.** A lesson never has more steps than the budget. A step is one symmetrical family of circles or lines. The inking counts as a step, and marking O and A doesn't.
3. **No spare guide.** A student never draws a guide that could be skipped, even by taking the steps in another order.
4. **Petals.** Every petal is closed, and its edges lie on guides that the lesson draws.
5. **Symmetry.** The ornament has the turns that were asked for, and their mirrors.
6. **Crowding.** No point in use, other than O or A, is under 2 mm from another firm crossing of earlier steps' guides. If a step has two or more guides, and they would add such a crossing, it begins with "Mark all this step's dots first.", and that never refuses a paper. Both are measured on the student's own paper, and on whole guides even with `--arcs`. Guides that meet at the point itself don't crowd it.
7. **Size.** O is in the middle of the sheet's shorter side, and A is straight above it. OA is the most whole millimeters that keep every point in use and the whole ornament 15 mm inside the sheet, with the compass opened to at most 100 mm. The compass never has to close below 5 mm. An exact fit counts, and so does one that's over by a millionth of a millimeter, or by a thousandth on 210 mm paper.
8. **Arcs.** A student who draws only the pencil work shown finds every point in use, but O and A, at a firm crossing from earlier steps, with 8 mm of both guides on each side. Every inked edge lies wholly on that pencil work, and she draws no more than the rules below call for.
9. **Numbers.** Rosettes' numbers are on handouts, so a number whose lesson keeps these rules must go on giving the same words and files. It stands for the same rosette, by the same steps, on any paper and with or without `--arcs`.
10. **Other people's files.** A save never changes or removes a file that doesn't count as a lesson's.
11. **Failed saves.** A save that fails leaves the earlier lesson whole, with nothing of the new one, or says that it couldn't. Even a killed save never mixes two lessons.
12. **Colors.** Two different rings, or a ring and the plate, never show in the same color on the two sides of an edge, however short. A sliver that the ink hides for a tenth of the plate's radius from its tip counts as an edge, and the ink is 1/150 of that radius wide. Meeting at a point doesn't count, and nor does an edge that's painted over.

## Other rules
Lengths on paper are measured at the OA that the lesson prints.

### Lessons
- Every point in use lies within 2.05 times OA of O. A guide may run off the sheet, and that part of it isn't needed.
- A circle's radius is from 0.15 to 2.05 times OA. A line's two points are at least 0.4 times OA apart.
- Any two guides part by at least 0.1 times OA somewhere, so that they can be told apart.
- A guide that isn't inked is needed only if, without it, the others can't be drawn in any order of the steps. Each step stays whole, and may use any points within 2.05 times OA that the steps before it establish, crowded or not. The lesson needn't be the shortest possible one for its ornament.
- Each circle is drawn about one found point and through another. So keeping the compass's opening doesn't make a guide spare, even where a lesson with arcs says to keep it.
- The first steps divide the first circle, and may draw only part of a family. Trimming may also leave only part of a helper family.
- A lesson may use fewer steps than the budget. It never uses more than 14 for a symmetry of 6, 15 for 4, or 16 for 12.
- A number's rosette is always chosen as for 210 mm paper. If its best design breaks a rule there that a warning or a change of colors can't mend, it gets the next best.
- A refusal of paper gives the rosette's number, and a run without `--seed` tries no other. If the paper both crowds a point and makes a circle too small, the reason given is the crowding.

### Ornaments
- An ornament is a backing plate with up to seven rings of petals on it. Any two petals lie apart or one inside the other, so outlines may touch or share an edge, but never cross. No petal is wholly painted over.
- The seed also chooses the colors, and whether a round, lobed or pointed rim is preferred.
- A palette has five colors for the rings, and gains a sixth only if five can't keep rule 12.
- If a rosette's first colors break rule 12, each ring in turn keeps its color if it can. Rings with a third as long a sliver between them then get different colors too, if five can do it.

### Saving
- A file counts as a lesson's if its first two lines, the `<svg>` tag and the title, are ones that a lesson writes under that name. A link or a folder never does.
- A file that can't be read stops a save if it's `ornament.svg`, `lesson.svg` or one of `step-01.svg` to `step-16.svg`. Under any other name, it's no obstacle.
- If several files are in the way, a refusal names the first that can't be read, or else the first of the instructor's own.
- The folder is looked at once, as the save begins. Runs that save to one folder take turns.
- A save also fails if it can't remove the old lesson's hidden files at the end. Those that it had removed are written again, with the same contents but a new file's date and permissions.
- Hidden `.saving~` files are left only by a save that's killed, or if the disk refuses to move or remove them. The next save that succeeds clears them away.

### With `--arcs`
The points, the distance from O to A and the files' names are the same as for whole guides. Lengths are along the guide.
- A guide is needed along every inked edge that lies on it, the plate's too.
- It's also needed at each point in use (any dot), but O and A, where it crosses another guide firmly, if both come before the step that first uses that point.
- The pencil runs on 8 mm each way past whatever is needed, even into the 15 mm margin.
- On a circle, any gap then left that's under 20 mm is drawn too. A circle about O is always whole.
- A line is one piece, and is needed at its own two points too, even if they're O or A.
- After any warning to mark its dots, a step first says where its P and its Q are. Of the pairs of earlier guides that cross firmly there, it names the one whose later step is earliest, and then whose other step is earliest.
- A step whose circles are all whole says to draw circles. Any other counts its red and its blue arcs, and a whole circle counts as one.
- The steps share one scale, at which no pencil work is cut off. The dashed rest of a red circle isn't pencil work, and may be.
- Captions are in smaller type, so that they fit panels of the same size.
