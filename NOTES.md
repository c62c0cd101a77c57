# Notes

## Open questions about the spec
- **What is one step?** Taken to be one symmetrical family of circles or lines, with one picture, and not a single stroke. Inking the petals counts as a step too. Marking the two starting points doesn't.
- **How shallow is too shallow?** Taken to be under 25 degrees. The spec forbids such crossings as centers. They aren't used to set the compass or lay the straightedge either, since they are just as hard to find.
- **When is a guide needed?** When a petal's edge lies on it, or when some later guide couldn't be drawn without it, through any points at all, with the steps in the same order. The lesson needn't be the shortest possible one for its ornament.

## Rules that must always hold
1. A student is never asked to use a point that an earlier step hasn't established, apart from the two starting points.
2. A student is never asked to put the compass on a crossing that's too shallow to locate by hand.
3. A lesson never has more steps than the budget.
4. A student never draws a guide that the ornament doesn't need.
5. Every petal is closed, and its edges lie on guides that the lesson draws.
6. The ornament has the symmetry that was asked for.
