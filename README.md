# placement
Places a graph of tasks on workers of different speeds. SPEC.md describes it.
