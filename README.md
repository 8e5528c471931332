# braids

Braids as values, in Garside's normal form. SPEC.md says what the package is for.
