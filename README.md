# Frozen Contest Feed

A broker for a programming contest, over TCP. SPEC.md says what it's for.
