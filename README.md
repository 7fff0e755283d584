# fusion
A Stet package that merges neighboring nodes of an acyclic graph into larger stages to save handoff costs. SPEC.md describes it, and NOTES.md has its rules.
