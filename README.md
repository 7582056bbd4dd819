# shapelets

A Stet package that finds the short stretches which best tell labeled recordings apart. SPEC.md describes it.
