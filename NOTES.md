# Notes

## Open questions
SPEC.md is a short brief. These are the readings that change the game most.

- **Is rope wasted on a bridge that isn't built?** Yes. Every rope that's called in costs labor,
  even if its bridge falls short or has rope to spare. Without that risk, nobody would need a
  condition.
- **May a village promise more rope than it has, in the hope that not all is called in?** No. The
  promise is refused when it's posted. Otherwise there could be several largest sets of promises,
  and the game would have to pick one.
- **Do promises in a circle count?** Yes. If each meets the other's condition, both are called in,
  though neither would go first.

## Rules that must always hold
1. My promise is called in only if other promises that are called in meet its condition.
2. No promise is left out that could have joined them, alone or together with others.
3. No village owes more rope than it has.
4. A bridge is built when it's fully supplied, and only then.
5. My score is my trade over the built bridges minus the ropes that I owe, and the best score wins.
6. Nobody can change my promises but me, and a promise that's refused changes nothing.
7. No village sees another's needs before the game ends.
