# Orbits Within Orbits

A planetarium service, which is being built. SPEC.md says what it's for.
