# Tell Your Story Once

A transfer relay that carries a caller's confirmed answers from desk to desk. SPEC.md describes it.
