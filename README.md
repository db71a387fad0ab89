# framesched

A scheduling class that predicts each screen refresh, and wakes a chain of drawing tasks as late as
it safely can. SPEC.md has the brief.
