# Compass Rosette Lessons

This command is for a drawing instructor who wants new ornaments for her class. It invents a rosette that can be drawn with a compass and a straightedge, and writes a lesson on how to draw it, with only the guides that the ornament needs.

## Making a lesson
Build the command, and run it from the project's top. It takes a few seconds.

    stet build
    tmp/main --symmetry 6 --steps 5 --seed 1 --out tmp/lesson

It prints the lesson in words:

    Rosette 1: symmetry 6, in 5 of 5 steps
    Mark O in the middle of the sheet, and A about 45 mm above it. Draw the guides lightly, in pencil.
    1. Put the compass point on O, open it to A and draw a circle.
    2. Rule a line through O and A.
    3. Put the compass point on A, open it to O and draw a circle. Do the same from the other solid dot, with the same opening, through the points marked.
    4. Put the compass point on P, open it to O and draw a circle. Do the same from the other 3 solid dots, with the same opening, through the points marked.
    5. Ink the outlines shown, with their 18 petals. Then rub out the guides, and add color.

The folder then has the finished rosette in `ornament.svg`, a picture of each step from `step-01.svg` on, and all of them on one sheet in `lesson.svg`. In a step's picture, earlier guides are gray, new ones are blue, and the one that the words spell out is red. Solid dots are centers, and hollow dots are points to draw through.

| Option | What it does |
|-|-|
| `--symmetry` | It may be 4, 6 or 12, and the default is 6. |
| `--steps` | This is the most steps that the lesson may take, including the inking. The default is 10. |
| `--seed` | This is the rosette's number, which repeats it with the same symmetry and steps. Without it, each run picks a new one. |
| `--paper` | This is the sheet's shorter side, from 100 to 420 mm. The default is 210, for A4. A5 is 148, and A3 is 297. |
| `--arcs` | The student draws only the parts of the guides that she needs. The dashed rest of a red circle isn't to be drawn. |
| `--out` | This is the folder to save in. |

## Limits
- **A lesson needs at least 6 steps for a symmetry of 4, 5 steps for 6, and 7 steps for 12.** Those give the classic flowers, and two or three more steps give new ones.
- **Small paper won't do for every rosette.** If a point would be under 2 mm from another crossing, or a radius under 5 mm, the command refuses and names the least paper that will do. Use that, or try another number or fewer steps. A symmetry of 12 is refused most often, and A4 never is.
- **Larger paper doesn't always give a larger rosette,** because the compass only opens to 100 mm.
- **A save replaces any earlier lesson in the folder, even a picture that you've retouched.** To keep one, rename it or add a word to its title. Your other files stay. If one has a name that the lesson needs, or a file with a lesson's name can't be read, the command names it and saves nothing.
- **A save that fails leaves the earlier lesson whole, or says that it couldn't.** A save that's killed may leave part of one lesson, and running it again mends that.

The command exits with 2 for a wrong option, too few steps or too small a paper, and with 1 if it can't save. NOTES.md has the exact rules.

## What is proved and what is only tested
**These are proved.** The proofs stop where a lesson becomes pictures and words, and they take measurements, such as where two curves meet, on trust.
- Every inked edge has a guide, each guide can be drawn from earlier ones, and any guide that isn't inked is needed by a later one. This goes by the program's own record of which guides give which points.
- The distance from O to A is the most whole millimeters that keep the points in use and the ornament's backing plate 15 mm inside the sheet, with the compass opened to at most 100 mm, apart from an allowance for rounding.
- The search isn't told the paper, and the lesson that's drawn is the one that it found. The words are made from the same lesson as the pictures, once those are saved.
- The rule for when to mark a step's dots first is the one in NOTES.md.
- Given the places where a guide is needed, the rule for cutting it down covers each with 8 mm to spare. A line goes no farther, and a circle's gaps of 20 mm or more stay bare.
- Given which rings are neighbors, they get different colors, and the first choice of colors is kept if it has no clash. If six colors weren't enough, the command would stop without saving.

**These are checked on every run,** by measuring the finished lesson. It's proved that the checks agree with the rules as `src/rules.stet` and its parts word them, and that only a lesson that passes is drawn.
- The lesson is within its budget, and each step draws one family of guides.
- Each step uses only O, A and earlier crossings of 25 degrees or more. On the paper asked for, none of those crossings is within 2 mm of another, and no radius is under 5 mm.
- No guide can be skipped, and none nearly repeats another.
- The petals are closed, lie on the guides and have the symmetry asked for. None leaves the plate, crosses another or is painted over.
- With `--arcs`, the pencil work shows every point in use and every inked edge.

**These are only tested.**
- A lesson is found for any budget from the least one up, within the limits in NOTES.md, and a number goes on giving the same words and files.
- The saved pictures and the printed words show the lesson that was checked, with the right warnings. `test/follow.py` and `test/follow_arcs.py` follow them as a student would, and need Python 3.
- `--arcs` finds the places where each guide is needed, cuts it down at the paper's true size, and draws just what NOTES.md calls for.
- The coloring finds which rings are neighbors, and the picture uses the colors that it chose.
- A refusal gives a true reason, names the least paper if the paper was at fault, and changes nothing on disk.
- A save leaves your own files alone and never mixes two lessons, through simulated disk failures, kills, power cuts and a second run.

Whether a rosette is handsome was judged by eye.

## Working on it
The search (`invention`) grows random figures (`growth`), picks rings of petals from each (`composition`) and drops the guides that they don't need (`trim`). The best lesson is checked (`inspection`), sized for the paper (`drawing`, `paper_check`) and perhaps cut down to arcs (`pencil`). It's then put into words and pictures (`wording`, `diagrams`, `ornament`, `handout`) and saved (`saving`).

Before a change lands, run `stet prove --thorough` and `stet test --thorough --scripts`. After `stet build`, `slow/survey.sh` follows many more lessons.
