# Compass Rosette Lessons

Invents a rosette that can be drawn with a compass and a straightedge, and writes a lesson on how to draw it, with only the guides that the ornament needs.

    stet build
    tmp/main --symmetry 12 --steps 10 --seed 5 --out tmp/lesson

That takes a few seconds. It prints the steps in words, and saves these in the folder:

| File | What it shows |
|-|-|
| `ornament.svg` | The finished rosette, in color |
| `step-01.svg`, `step-02.svg`, … | One step each. Earlier guides are gray, new ones are blue, and the one that the caption spells out is red. Solid dots are centers, and hollow dots are points to draw through |
| `lesson.svg` | The ornament and all the steps on one sheet |

| Option | Meaning |
|-|-|
| `--symmetry` | 4, 6 or 12. The default is 6 |
| `--steps` | The most steps that the lesson may take. The default is 10. A step is one family of circles or lines, and the last step is the inking |
| `--seed` | Repeats a rosette, given the same symmetry and budget. Without it, each run picks a seed, and shows it as the rosette's number |
| `--paper` | The sheet's shorter side, in whole millimeters from 100 to 420. The default is 210, for A4. A5 is 148, and A3 is 297 |
| `--arcs` | Teaches the same rosette with only the parts of the guides that are needed |
| `--out` | The folder. An earlier lesson there is replaced, with all its steps. Any other file stays |

The least budget is 6 steps for a symmetry of 4, 5 for 6, and 7 for 12. Those give the classic flowers, and two or three more steps give new ones. The command exits with 2 for a wrong option, too small a budget or paper that won't do, and with 1 if it can't save.

The distance from O to A is the most whole millimeters that keep every point in use, and the ornament, 15 mm inside the sheet. The compass only opens to 100 mm, so larger paper doesn't always give a larger rosette. A number gives the same rosette, by the same steps, on any paper, and without `--arcs` only that distance and the warning below can change.

A step of two or more guides begins with "Mark all this step's dots first." if its own guides would put another crossing of 25 degrees or more under 2 mm from one of its dots, other than O or A. That's measured on the paper asked for, and on whole guides even with `--arcs`. It never refuses a paper.

**Small paper won't do for every rosette.** If a point that the student needs would be under 2 mm from another crossing, or a circle's radius would be under 5 mm, the command says which, and names the least paper on which nothing is crowded or too small. It prints no lesson and leaves the folder as it was. A run without `--seed` is refused in the same way, and tries no other number. Crowding is judged on whole guides, even with `--arcs`. Use that paper, or try another number or fewer steps. A symmetry of 6 is refused least often, and 12 most. Paper of 210 mm is never refused.

With `--arcs`, the steps, the points, the distance from O to A and the ornament are the same, and so are the files' names. A guide is drawn only where it's inked or locates a point, and for 8 mm past that. A line is one piece, a circle's gaps under 20 mm are drawn too, and a circle about O is whole. Those are true millimeters, so the arcs and their counts may differ from one paper to another. The words say where each P and Q is, and count the arcs. The rest of a step's red circle is faintly dashed, to show its center, and isn't to be drawn. NOTES.md has the exact rules.

Rings that show on the two sides of an edge have different colors, from each other and from the plate. Meeting only at a point doesn't count, unless the rings then run so close that they seem to share an edge (see NOTES.md). A palette has five colors for the rings, and gains a sixth only if five can't do it.

If a file that no lesson saved has the name of one of the new files, the command names it, exits with 1 and leaves the folder as it was. **A file counts as a lesson's if its first two lines, the `<svg>` tag and the title, are ones that a lesson writes under that name.** So a picture that you've retouched is replaced or removed like any other if those lines are unchanged. To keep it, rename it or add a word to its title. A link or a folder never counts as a lesson's. The folder is looked at as the save begins, so don't save a drawing under one of these names at that same moment.

Nobody can tell whose a file is if it can't be read. So if it has a name that some lesson could save, from `step-01.svg` to `step-16.svg`, `ornament.svg` or `lesson.svg`, the command names it, exits with 1 and leaves the folder as it was. Under any other name, it's no obstacle.

Whichever part of a save fails, the command exits with 1 and leaves the earlier lesson whole, with nothing of the new one. If the disk also refuses to have it put back, the message says that it may be incomplete, and its missing files may be found under hidden names such as `.lesson.svg.old.saving~`. A save that's killed may leave part of either lesson, but never a mix of the two, and running it again mends that, and clears away the hidden `.saving~` files of any unfinished save. Runs that save to one folder take turns.

## How it works
It divides a circle, adds random families through the points found so far (`growth`, `figure`), and follows their arcs around closed petals (`petals`, `rings`). It picks rings of petals that look well together and fit the budget (`composition`, `taste`), and drops every guide that they don't depend on (`trim`, `lesson`). The best of some forty such figures becomes the lesson (`invention`), passing over any with a point that's crowded on A4, or with a guide that another order of the steps would save. For `--arcs`, the finished lesson's guides are then cut down (`pencil`, `spans`). The rings are colored one by one, and colored again only if two that show side by side match (`ornament`, `neighbors`).

## How far to trust it
**Proved.** The proofs stop where a lesson is turned into pictures and words, so what's printed and what a save does are only tested. So are measurements, such as where curves meet and how far the ornament reaches from O.
- The lesson has a guide for every inked edge, and each guide can be drawn from earlier ones. Any other guide is there because a later one needs it. This goes by the program's own record of which guides give which points. That the record is true, and that the guides are rightly split into steps and given their points, is left to the checks below.
- The distance from O to A is the most whole millimeters, up to 100, that keep every point in use and the plate (the shape that the petals lie on) 15 mm inside the sheet, with the compass opened no wider than 100 mm. This allows 0.001 mm for rounding on 210 mm paper, and 0.000001 mm on any other.
- The search for a rosette is given the symmetry, the budget and the seed, but not the paper, and the lesson that's drawn is the one that it found. That a number always repeats its rosette, in the same colors, is only tested.
- Given the places where a guide is needed, the rule for cutting it down covers each, with 8 mm to spare each way. A line goes no farther, and a circle's remaining gaps of 20 mm or more stay bare. It's only tested that `--arcs` finds the right places, applies this rule at the paper's true size, draws the shorter gaps and keeps circles about O whole.
- The rule for when a step's dots have to be marked first is the one above, going by the program's own measurements. That the words and the captions then say so, for the paper asked for, is only tested.
- Given which rings are neighbors, the colors chosen differ for each such pair, and the usual colors are kept if they already do. Finding the neighbors and painting with those colors are only tested. If six colors weren't enough, which would take seven rings that all border each other, the command would stop without saving.
- A lesson is drawn only if it has passed the checks below, for the symmetry, the budget and the paper asked for. Without `--arcs`, its guides are left whole.
- The words are made from the same lesson, paper and arcs as the pictures, and only once the save has succeeded.

**Checked on every run,** by measuring the finished lesson. A fault stops the command before anything is saved.
- The lesson is within the budget, and each step draws guides of just one family.
- Every point that it uses is one of the two starting points, or a crossing of earlier steps' guides at 25 degrees or more. Each guide is the one that its two points give.
- Every point that it uses, but for O and A, is at least 2 mm from every other such crossing, on the paper asked for. Crossings that the point's own step adds call for the warning instead.
- No circle's radius is under 5 mm, on the paper asked for.
- No guide can be skipped, even by taking the steps in another order and drawing through other points. Each step stays whole, and each circle is drawn through a found point. Points past 2.05 times OA don't count, even on large paper (see NOTES.md).
- No guide repeats another, or stays within 0.1 times OA of it.
- Every petal is closed and lies on the lesson's guides, and the ornament has the turns and mirrors asked for.
- Every petal lies on the plate, and none crosses another. None is wholly painted over, by one petal or by several.
- With `--arcs`, the pencil work of earlier steps shows every point in use, but O and A, as a crossing of 25 degrees or more with 8 mm of both guides on each side. Every inked edge lies wholly on pencil work. Both allow 0.0001 mm for rounding.

It's proved that these checks pass a lesson if, and only if, it keeps the rules as `src/rules.stet` words them. The checks and the rules share their measurements, such as where curves meet, how far an arc runs past a point and whether outlines cross, so a slip in one of those could fool both.

**Only tested.**
- A lesson that passes the checks is found for any budget from the least one up.
- Paper from 100 to 420 mm is refused only if it crowds a point or makes a circle too small. The refusal gives a true reason, names the least paper that would do, and changes nothing.
- Lessons keep the limits in NOTES.md on lengths, steps and rings.
- A number whose lesson had no fault gives the same words and files as before. `test/handouts.sh` checks three, and one more whose colors were mended.
- The saved pictures show a construction that keeps the rules above, and fits at the distance that's printed. The captions match the pictures in their counts and in the names of their points. `test/follow.py`, which needs Python 3, checks that for 30 lessons, five of them on other paper, and `slow/survey.sh` for as many as you like.
- With `--arcs`, the saved pictures show the pencil work that NOTES.md calls for and no more, with none cut off, and the same dots, labels and ornament. The words match them, and the captions fit. `test/follow_arcs.py` works that out afresh from the pictures of whole guides for fourteen lessons, four of them on other paper, and `slow/survey.sh` runs it too.
- In the ornaments that `test/follow.py` checks, no two rings share both an edge and a color.
- No label hides a dot, and in those lessons each label is nearest to the dot that it names.
- A save never touches a file that doesn't count as a lesson's, and is refused if a file with a lesson's name can't be read. A refusal changes nothing.
- A save leaves the earlier lesson whole, whichever one of its calls to the disk fails. If more fail, it's whole or the message says that it may not be. `test/locked.sh` tries a locked picture, where it's allowed to lock one.
- A save never mixes two lessons, through simulated kills, power cuts, bad disks and a second run.

Whether a rosette is handsome was judged by eye.
