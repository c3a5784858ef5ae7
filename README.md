# Is more random testing worthwhile?

A TCP server that collects coverage reports from random tests. SPEC.md says what it's for.
