# Notes

## Open questions
- The spec gives no notation for plans, so the program reads ordinary notes. Where a figure could
  be read in two ways, it's left in metric with a warning. Would the owner rather have a guess?
- Is a "clearance" always a minimum, and a "spacing" always a maximum? They're taken to be, unless
  the plan says otherwise.
- In a chain, a part that's a minimum or a maximum can't also end on the mark nearest its running
  position. The limit wins, and a plain part takes up the difference.

## Rules that must always hold
1. The converted parts of a chain add up exactly to its converted total.
2. Errors don't pile up along a chain: each mark is the nearest one to the plan's running position,
   unless a limit forces it away.
3. A minimum never comes out smaller than the plan's, and a maximum never comes out larger.
4. Any other length goes to the nearest mark of the shop's tape.
5. A lumber name changes only to what the supplied table says.
6. Every converted figure keeps its original beside it, and nothing in the plan is lost.
