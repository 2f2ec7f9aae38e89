# Notes

## Open questions about the spec
- **The spec gives no physical constants.** Those in src/heat.stet are handbook values and
  estimates. Nobody has yet compared them with a real box.
- **Is a medicine at exactly its freezing point frozen?** Here it isn't: it has to fall below it.
  Otherwise melting ice, which is at 0 °C, could count as freezing what it touches.
- **Many vaccines are labeled 2 to 8 °C, but the spec speaks only of warm and frozen.** So time
  between the freezing point and 2 °C counts as safe. To be stricter, give a carton a higher
  freezing point.

## Rules that must always hold
1. A layout that freezes any medicine never outranks one that freezes none.
2. Otherwise, the layout that keeps every medicine safe for longer comes first.
3. No harm goes unnoticed. If any part of any carton freezes or gets too warm, however briefly,
   the layout isn't called safe past that minute.
4. Heat is counted in whole units, and the box gains exactly what crosses its outside.
5. Melting ice stays at its melting point until it is gone.
6. Only layouts that can really be packed, and that carry the same medicines, are compared.
7. The thermometer goes on a carton, at the spot that decides the verdict.
