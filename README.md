# Keep the Verse Aloft

A linked-verse partner for the terminal. SPEC.md describes it.
