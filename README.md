# Moth Breeders' Circle

An HTTP service for a moth breeding game. SPEC.md is the brief, and NOTES.md has the rules.
