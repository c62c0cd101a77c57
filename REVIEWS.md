# Reviews

## 2027-01-08, after `--paper`
**No bug found.** Inputs below are symmetry/steps/seed.

### What I tried
- About 1,350 random lessons, each on every paper from 100 to 420 mm, through a caller that isn't committed. The distance from O to A and each refusal agreed with a separate working in Python. No larger paper was refused after a smaller one was taken. With arcs, nothing panicked, no pencil work left the sheet and no caption passed five lines.
- 90 of those through the built command, `test/follow.py` and `test/follow_arcs.py`, mostly on the least paper that they take. Fifty were chosen for having dots close together. One was rightly refused, and the rest passed.
- 24 lessons without `--paper`, half with arcs, against the program from before the ticket. Words and files were the same.
- Odd values for `--paper`, and the largest and least seeds and budgets. A budget of 99 with arcs on 420 mm took 5 s.
- Saving beside my own files, around another lesson's folder, through a link, over a link and over files cut short, beside a named pipe, with writes that fail, and six runs at once. I didn't try kills or unreadable files.

### For the owner to decide
Each is allowed by README.md or NOTES.md, but could hurt a user.
1. **A run without `--seed` is refused on small paper, for a number that the instructor never chose.** `--symmetry 12 --paper 105` (an A6 card) exits with 2 nearly every time, and doesn't say that another number or symmetry might do. The table gives the share of numbers refused at 10 steps, of about 200 for each symmetry. At 100 mm, none of 473 rosettes with a symmetry of 12 would do, at budgets from 8 to 16.

   | Symmetry | 100 mm | 105 mm | 127 mm | 148 mm |
   |-|-|-|-|-|
   | 4 | 71% | 59% | 27% | 7% |
   | 6 | 32% | 31% | 15% | 8% |
   | 12 | 100% | 98% | 92% | 12% |
2. **With `--arcs`, paper is refused for a crossing that the student would never draw,** since crowding is judged on whole guides. 4/10/892808 with `--arcs --paper 148` is told that it needs 210 mm, though on 148 mm no two of its arcs would cross firmly within 2 mm of a point in use. That was so for 22 of the 57 refusals on A5 at 10 steps.
3. **A step's own guides can crowd its later points,** since only earlier steps count. In step 11 of 4/12/262754 on A4, the first four circles make a firm crossing 0.11 mm from each of the other four centers. The words don't say to mark the dots first. About 4% of lessons have such a crossing within 2 mm on A4, taking the guides in the order that they're saved, red first.
4. **A student may draw a whole step only to find a point that she doesn't use.** Step 6 of 4/10/38808 isn't inked, and only gives a hollow dot for step 9, whose words say to use the same opening. Keeping the opening would save a guide in about 3% of lessons.
5. **Large paper can have room for a point that makes a guide spare.** With 6/11/774728 on 297 mm, any one circle of step 6 could be skipped, by using points past 2.05 times OA that are at least 15 mm inside the sheet. It was the only such lesson that I found.
6. **Nothing limits how small a circle gets on small paper.** 4/13/294182 on 100 mm asks for a radius of 3.3 mm, and 12/16/922226 on A5 for 5.5 mm.
7. **A retouched picture is lost without warning** if its first two lines are unchanged. I added text to `ornament.svg`, and the next save replaced it.

## 2027-01-08, second review
**One bug found,** in saving. I found none in the lessons themselves.

### Bug: a save that fails can destroy the earlier lesson
    tmp/main --steps 7 --seed 2 --out tmp/lesson
    chattr +i tmp/lesson/step-05.svg    # locks one picture; needs root, and -i undoes it
    tmp/main --steps 5 --seed 1 --out tmp/lesson

- **The right answer** is to exit with 1 and keep all nine files. README.md says "A save that can't write its files leaves the earlier lesson as it was", and allows part of a lesson only after a kill.
- **The program** said that access to `step-05.svg` is denied and exited with 1, leaving only steps 5 to 7. `ornament.svg`, `lesson.svg` and steps 1 to 4 were gone, nothing new was saved, and the message didn't mention the loss. With `step-07.svg` locked instead, only that file was left, and running again failed the same way. The lost `lesson.svg` and `ornament.svg` were the only files with the rosette's number, which is needed to make it again.
- **A full disk does it too, if that's only reported when the new files are flushed,** as a network drive may do. I injected that fault. With no file locked, run the last command under `strace -f -e trace=fsync -e inject=fsync:error=ENOSPC:when=11..17`, which fails the flush of each of the seven new files and nothing else. It said "the disk is full", exited with 1 and left the folder **empty**. One failed flush or rename left only part of the new lesson.

### What I tried
- The built command, killed at each write, removal and rename of a save, and interrupted at each removal and rename. Lessons never mixed, my own files stayed, and the next run mended the folder.
- Failing each write, flush, removal, rename and lock of a save in turn, and its first 48 opens. Also few file descriptors, hard links, odd names in the folder, a 3 GB file under a step's name, and odd values for `--out` and `--seed`.
- 1,976 random lessons on A4 through the built command, half with arcs, with budgets up to 20 and some huge or negative seeds. None failed or took over 7 s. In the saved pictures, the counts of steps and petals were right, no label was cut off or under a dot, and no dot hid another. Without arcs, each step's words matched its picture.
- Two lesson sheets and 24 ornaments, by eye in a browser. One number on one core and on four gave the same words and files.

### For the owner to decide
1. **An old step that can't be read stays beside the new lesson, without warning.** NOTES.md takes it to be the instructor's own. Saving 6/5/1 over 6/7/2, with the read of `step-07.svg` denied by an injected fault, exited with 0 and left that step among the new ones.
2. **Petals of different rings can share an edge and a color,** so that only the outline parts them, as in 4/8/865390 and 6/8/543017. That was so in about 16% of the lessons. No rule forbids it.
