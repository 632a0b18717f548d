# Graphics Traffic Budget

An HTTP service that stretches a newspaper's monthly map quota. SPEC.md says what it's for.
