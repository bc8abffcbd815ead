# tastetest

Exact permutation tests for taste panels. SPEC.md says what it is to do.
