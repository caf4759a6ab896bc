# Beamline Research Output

An HTTP service on Postgres that credits published papers to the beamlines behind them. SPEC.md describes it, and NOTES.md has its rules.
