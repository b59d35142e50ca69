# A Stranger on Campus

An anonymous chat relay for students, over TCP. SPEC.md says what it's for.
