# barcut

Finds a cheap way to cut a house's reinforcing bars from stock lengths. SPEC.md has the brief.
