# modechange
Moves a controller's periodic tasks between operating modes. SPEC.md has the brief, and NOTES.md the rules.
