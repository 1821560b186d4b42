# rounds
An array that's updated in rounds. SPEC.md describes it, and NOTES.md has its rules.
