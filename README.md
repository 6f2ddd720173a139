# Pipeline catalog

An HTTP service on Postgres that stores build pipelines, and merges nearly identical runs of their
steps into shared templates. SPEC.md has the brief, and NOTES.md the rules.
