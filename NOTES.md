# Notes

## Open questions about the spec
None.

## Rules that must always hold
1. A paper's credits add up to exactly one.
2. A paper counts once in the laboratory's totals, however many teams, beamlines or years it involves. That holds whichever full stops, commas, semicolons and slashes its DOI is pasted with at the end, even if two teams send it at once. Only the duplicates that were stored before that rule stay.
3. Output goes to the year of the experiment, and not the year of the paper.
4. An experiment that hasn't had its own allowed time to publish changes no line of either ranking, so it never lowers a beamline's rank.
5. A paper's citations are only compared with papers of the same field and year.
6. An experiment isn't reported as unpublished after a number of years that haven't passed yet.
7. Only staff record proposals and shifts, and a scientist links only their own experiments.
8. A paper's entries in `GET /changes` tell its whole story, even when writes race: each `before` is the previous entry's `after`, and the last `after` is the paper as it stands. A paper that was stored before there were entries has them for its later changes only.
9. Only staff can read the entries, and nobody can alter or remove one.
10. In every ranking, the lines' `expected` adds up to exactly their output by the chosen measure.
11. A beamline that has output, and matches the output per shift of each of its groups, has a `relative` of exactly 1, however new it is or slow its field.
12. A beamline that has fewer than `min_shifts` mature shifts has no rank, and pushes no other beamline down. Recent shifts don't count towards it.
13. `min_shifts` changes the ranks and the order of the lines, and no other figure.
14. A list or a report never answers 200 while ignoring an option that it was sent.
15. Only the teams that a paper was recorded with, or that staff have linked to it, can edit it, however experiments move.
16. Paging through `GET /changes` never skips or repeats an entry, even during writes on several copies of the server. The pages have every change that was answered before the last was asked for, in the order that a later reading shows.

## Other rules
- A paper is divided equally among the beamlines used, however many shifts each gave. A beamline's part is then divided equally among its experiments behind the paper, which decides the years that it goes to.
- A ranking divides a paper among its mature experiments alone, since a recent one would take credit from them, and could lower a rank. So a beamline's credit in a ranking can differ from its credit in the output report, which uses every experiment. In both, the paper adds up to one.
- An experiment's field is its proposal's, which may have none. A paper's own field only decides which papers its citations are compared with.
- The allowed time to publish runs from the day that the experiment ended. It's the `allowed_years` of the experiment's field, or three years if it has none. A director can ask for a ranking with one number of years for every experiment. A change to a field's time or a proposal's field applies at once, to past experiments too.
- A group is the mature experiments, on all beamlines, of one field and year. Those with no field form one group for each year. Its output is shared among its beamlines in proportion to their shifts in it, rounded down to nine places. The spare billionths go one each to the beamlines whose shares were rounded, lowest id first.
- A paper counts even if it comes after the allowed time. Older experiments have then had longer to publish, so to compare an old beamline with a new one, rank by `relative`, or rank a range of years in which both ran.
- A paper's citations are compared with the laboratory's own papers of the same field and year of publication, itself included. A ranking leaves out papers that have only recent experiments, since they could move the average and lower a rank.
- Papers, links and citation counts need no approval, and take effect at once. Anyone on a proposal's team can link its experiments to any paper, and whoever records a DOI first keeps its details. Staff undo what's false.
- Every request that changes what `GET /papers/:id` shows adds exactly one entry to `GET /changes`, whoever sends it. One that's refused, is answered again by its idempotency key, or leaves the paper showing what it did adds none. Entries outlast their paper, and there's no limit on how many there are.
- A link gives the right to edit a paper only to the team that it was last given to, and only while the experiment is theirs. So a move gives the new team no such right until staff link them, and moving back restores the old team's. An upgrade leaves each team the rights that it has, including any that it got from an earlier move.
- A link is given to its experiment's team when the paper is recorded with it, when staff PUT it, or when that team PUTs it while they can edit the paper. A team is one proposal's, so someone who is on two can't pass the right between them. A team that removes the links that it was given needs staff to get it back.
- Linking, unlinking and deleting go by whose the experiments are now. So if all of a paper's experiments are moved to another team, they can delete it, though they can't edit it.
- An experiment's proposal, field and shifts are private to its team. Once it has a paper, everyone sees its beamline and year, and that paper's editors may work out the day on which its latest experiment ended. Any scientist can tell which ids of experiments exist.
- An experiment is one proposal's visit to one beamline, and its year is the year in which it ended. A proposal has at most one on a beamline that ends on a given day.
- Shifts are whole, from 1 to 10,000 for an experiment. A visit that got no beam isn't recorded.
- Dates run from 1900 to today, and today is in UTC. February 29's anniversary in other years is March 1 for the allowed time, and in the progress table a paper has to be out by February 28.
- A paper needs a DOI, of up to 300 ASCII characters. Case is ignored, and so is a `doi:` or a doi.org link around it, with that link's `?query` or `#fragment`. But a `#` straight after `;2-` is kept, since some old DOIs end that way. A second team gets 409 for the same DOI, and links to the paper instead.
- Before its first slash, a DOI has `10.` and then groups of digits, with single full stops between them. Anything else gets 400, even in `?doi=`, though an old paper keeps such a DOI through other corrections.
- A DOI is stored and shown with its ending, and a paper's DOI may be corrected to another spelling of itself. One that has only an ending after its first slash gets 400, though an old paper that has such a DOI keeps it through other corrections.
- Old duplicates can be corrected or deleted, and `?doi=` lists them all. Each counts as a paper until it's deleted. Correcting one to exactly the other's DOI gets 409.
- A paper has one field, from the list that staff keep, and up to 10,000,000 citations. Its count is 0 if it's left out.
- A paper has at most 500 experiments, an experiment 1,000 papers, and a team 500 members. Any account can be on a team, whatever its role.
- A director who asks for another team's link gets 403, or 200 if the link is already there. Neither changes anything.
- A paper's last link can't be removed, nor an experiment that has a paper. A scientist can delete a paper only if all of its experiments are theirs.
- Names of beamlines and fields, and codes of proposals, are unique whatever their case, and however an accent is typed. None of those can be deleted.
- Names and codes that an early build stored twice stay. Either record can be corrected, or given a new name, but changing it to another spelling of the name that they share gets 409.
- Credits have nine places. If a part can't be divided evenly, the spare billionths go to the experiments that were recorded first.
- A paper's impact is 1 if it's alone in its field and year, or if no paper there has been cited.
- A ranking goes by the score as it's shown, to six places, and equal scores share a rank, as in 1, 1, 3. Beamlines with no score or too few shifts are listed last, all in order of id, with a null rank. There's no `per_shift` without shifts that count, and no `relative` if `expected` is 0.
- `min_shifts` is compared with a line's `totals.shifts`, which are those of its mature experiments in the range of years. Exactly that many is enough.
- A ranking's range of years chooses which experiments' shifts and credits count. It doesn't change how a paper is divided, or which papers it's compared with.
- The output report leaves out beamlines and years that have no experiments.
- In the progress table, the experiments of 2024 get their one-year step on 2026-01-01, once all of them have had a year. `published_so_far` counts every one with a paper, however recent.
