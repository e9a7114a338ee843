# texture
Measures local texture in sixteen-bit images, by counting the pairs of neighboring gray levels in a
sliding window. SPEC.md has the brief, and NOTES.md has the rules.
