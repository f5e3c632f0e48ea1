// Whose each invitation is, so that none outlasts its sender's standing.
