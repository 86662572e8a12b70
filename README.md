# Horses That Only Circle

A race for escaped carousel horses, served over TCP. SPEC.md describes it.
