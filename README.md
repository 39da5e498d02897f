# Pipe Defect Notation Checker

Checks a sewer defect log, and grades each pipe in it. SPEC.md describes the notation.
