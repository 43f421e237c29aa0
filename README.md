# Resumable chat rooms

A line-based TCP chat server. SPEC.md says what it's for.
