# Split-tunnel policy portal

An HTTP service on Postgres that says which traffic from staff laptops goes through the office tunnel.
SPEC.md describes it, and NOTES.md has its rules.
