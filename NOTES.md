# Notes

## Open questions about the spec
Each has the answer that the service gives today.

- **How is a paper divided?** Equally among the beamlines used, however many shifts each gave. A beamline's part is then divided equally among its experiments behind the paper, which decides the years that it goes to.
- **How long is the allowed time to publish?** Three years from the day that the experiment ended. A director can ask for a ranking with another number of years.
- **What if a paper uses both an old experiment and a recent one?** A ranking divides it among the old ones alone. Otherwise the recent one would take credit from them, and could lower a rank. So a beamline's credit in a ranking can differ from its credit in the output report, which uses every experiment. In both, the paper adds up to one.
- **Does a paper count if it comes after the allowed time?** Yes, so that slow fields lose nothing. Older experiments have then had longer to publish, so to compare an old beamline with a new one, rank a range of years in which both ran.
- **Which papers are a paper's citations compared with?** Those recorded here with the same field and year of publication, itself included. The service has no worldwide figures. A ranking leaves out papers that have only recent experiments, since they could move the average and lower a rank.
- **Who vouches for a link or a citation count?** Nobody. Anyone on a proposal's team can link its experiments to any paper, which takes a share of the credit, and staff can remove a false link. Only the teams that a paper was recorded with, or that staff have linked to it, can change its citations or its other details.

## Rules that must always hold
1. A paper's credits add up to exactly one.
2. A paper counts once in the laboratory's totals, however many teams, beamlines or years it involves.
3. Output goes to the year of the experiment, and not the year of the paper.
4. An experiment that hasn't had the allowed time to publish never lowers a beamline's rank.
5. A paper's citations are only compared with papers of the same field and year.
6. An experiment isn't reported as unpublished after a number of years that haven't passed yet.
7. Only staff record proposals and shifts, and a scientist links only their own experiments.
