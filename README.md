# Crease Pattern Review Registry

An HTTP service on Postgres where origami designers share crease patterns with invited reviewers,
and publish them once they're approved and pass two folding checks.
