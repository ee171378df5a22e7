# Notes

## Open questions
- **What counts as crossing a line?** The program takes the careful reading. A wet line closes its whole block, in both directions, and every corner that it runs through. It stops short of its first and last corners, so those stay open.
- **Must the truck go around whenever it can?** It takes whichever gets it there sooner, so it waits one minute rather than drive ten. On a tie it waits.
- **Does a line across a street keep that street closed?** Here it does, since traffic would track it. So a street can stay coned after its own lines are dry.
- **Is there one tank or several?** Here each color has a tank, and they share one gun.

## Rules that must always hold
1. The truck never drives or paints over a line before it has dried.
2. The truck never goes the wrong way on a one-way street.
3. No pass begins without enough paint in the tank to finish it.
4. The gun is flushed between any two colors.
5. Every pass is painted once, without a stop, in the order and direction that the foreman chose.
6. No street's cones come up while a line on it or across it is wet, or still to be painted.
7. Reordering and saving never lose a pass, or anything else in the job file.
