# Pacemakers for the Morning

A training camp's job board for pacemakers, as an HTTP service. SPEC.md says what it's for.
