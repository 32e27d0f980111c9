# Word Family Panels

Shows how words are built, for a dyslexic student and her tutor. SPEC.md has the brief.
