# phrases

Counts the frequent phrases of up to six words in a body of text. SPEC.md describes it.
