# Duplicate Record Review

An HTTP service that asks reviewers whether pairs of records match, and skips every question whose
answer follows from earlier ones.
