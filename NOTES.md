# Notes

## Open questions about the spec
- **Where do the damage rates come from?** SPEC.md gives none. The formulas and the tables in
  src/damage.stet and src/works.stet are plausible placeholders, not claims data. The insurer should
  replace them before it relies on a figure.
- **Does a policy cover one work or many?** SPEC.md gives terms for each work, so the deductible and
  the limit apply to each work alone. A limit shared by a whole collection would pay less.
- **What kind of reinsurance is it?** We assume layers of excess-of-loss cover on the total of one
  night's claims. There are no per-work treaties, reinstatement premiums or yearly limits.
- **Does the insurer recover anything from a written-off work?** We assume no salvage.

## Rules that must always hold
1. The owner's, the insurer's and the reinsurers' shares add up to each loss, to the centime, and
   none is negative.
2. A loss never exceeds the work's agreed value.
3. A work is written off only when its damage reaches its policy's threshold.
4. A claim never exceeds the policy's limit, and the owner always bears the deductible.
5. Reinsurers never pay more than the night's claims, or more than their treaties say.
6. SIMD and plain amounts match exactly.
7. No work is left out or counted twice: a file with a mistake is refused whole.
