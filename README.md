# Minutes Until the Rain

A display for a riders' shelter, which counts down to rain. SPEC.md describes it.
